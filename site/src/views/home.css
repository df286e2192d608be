main { display: grid; gap: 2rem; max-width: 66rem; margin-inline: auto; padding: 2rem 1.25rem 4rem }

.hero { display: grid; grid-template-columns: 1fr 23rem; align-items: center; gap: 1.5rem 3rem }
.pitch { display: grid; justify-items: start; gap: 1.25rem }
.pitch h1 { font-size: clamp(2.4rem, 6vw, 4rem); line-height: 1 }
.pitch p { max-width: 31rem; font-size: 1.25rem; color: var(--muted-foreground) }

figure { margin: 0 }
figcaption { margin-top: 0.4rem; font: italic 1.15rem var(--font-heading); text-align: center }

.lessons { display: grid; grid-template-columns: repeat(auto-fit, minmax(14rem, 1fr)); gap: 1rem }

.watches { padding-block: 0.4rem }
.watches a { font-weight: 600; overflow-wrap: anywhere }
.wait { display: grid; justify-items: end; gap: 0.15rem; max-width: 45%; text-align: end }

@media (width < 48rem) {
  .hero { grid-template-columns: 1fr }
  figure { order: -1; width: 15rem; justify-self: center }
}

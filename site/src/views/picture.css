/* It takes what the window can spare, so that the step below it stays in view. */
.picture { position: relative; align-self: center; width: min(100%, clamp(14rem, 100svh - 29.5rem, 27rem)) }

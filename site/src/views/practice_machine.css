.machine {
  position: absolute;
  bottom: 0;
  left: 50%;
  display: flex;
  align-items: center;
  justify-content: space-between;
  width: 17.5rem;
  padding: 0.15rem 0.7rem;
  border: 4px solid #4b5a6b;
  border-radius: 12px;
  background: #10232b;
  color: #f5c15c;
  font: 0.7rem ui-monospace, monospace;
  white-space: nowrap;
  translate: -50% 0;
}

.steady { color: #7df0c0 }
svg { width: 4.2rem; fill: currentColor }
b { font-size: 1.3rem }

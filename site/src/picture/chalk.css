.white { color: #f7f3ff; }
.yellow { color: #fbe38e; }
.orange { color: #ffab6b; }
.pink { color: #ff9dbb; }
.green { color: #9be6b4; }
.blue { color: #8fd0ff; }
.violet { color: #c5b1ff; }
.brown { color: #dcb08a; }

.chalk {
  fill: none;
  stroke: currentColor;
  stroke-width: var(--chalk-width, 4);
  stroke-linecap: round;
  stroke-linejoin: round;
  animation: var(--chalk-animation, draw 1.2s ease-out backwards);
}

.shaded { fill: color-mix(in srgb, currentColor 42%, var(--wall)); }
.solid { fill: currentColor; stroke-width: 2; }

.writing {
  fill: currentColor;
  font-family: "Chalkboard SE", "Segoe Print", "Comic Sans MS", ui-rounded, sans-serif;
  font-weight: 700;
  text-anchor: middle;
  animation: var(--chalk-animation, draw 1.2s ease-out backwards);
}

@keyframes draw {
  0% { stroke-dasharray: 1 2; stroke-dashoffset: 1; }
  0%, 45% { fill-opacity: 0; }
  100% { stroke-dasharray: 1 2; stroke-dashoffset: 0; }
}

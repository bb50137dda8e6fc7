body { margin: 0; color: white; background: black; }
canvas { display: block; width: min(100vw, 100dvh * 54 / 38); aspect-ratio: 54 / 38; }

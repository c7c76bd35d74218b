@import "stet/look";

@palette { color: #e0a94a; gray: warm }

:root {
  --ink: #1d130e;
  --cream: #f6ead7;
  --faded: #bba690;
  --gold: #f3c56b;
  --line: #463428;
  --font-heading: "Iowan Old Style", "Palatino Linotype", Palatino, Georgia, "Liberation Serif", serif;
}

body {
  background: radial-gradient(110% 80% at 60% 20%, #2c1e17, #150e0b) #150e0b;
  color: var(--cream);
}

svg { overflow: visible; user-select: none; }

/* The wheel is as large as the window's height allows, so that nothing needs scrolling to. */
.studio {
  --bars: 282px;
  display: grid;
  grid-template:
    "header header" auto
    "wheel bench" 1fr
    "wheel route" auto
    "tray tray" auto
    "song song" auto
    / clamp(400px, 100dvh - var(--bars), 45%) minmax(0, 1fr);
  gap: 6px 36px;
  max-width: 1680px;
  min-height: 100dvh;
  margin: 0 auto;
  padding: 10px 24px 6px;
  background: none;
  color: inherit;
  overflow-x: clip;
}

@media (max-height: 760px) {
  .studio { --bars: 238px; }
}

.studio:has(.everything) { --bars: 328px; }

@media (min-height: 861px) {
  .studio:has(.sevenths .everything) { --bars: 378px; }
}

@media (max-width: 960px) {
  .studio {
    grid-template: "header" "bench" "route" "wheel" 1fr "song" "tray" / minmax(0, 1fr);
    gap: 14px;
    padding: 10px 10px 0;
  }
}

@keyframes appear { from { opacity: 0; } }
@keyframes draw { from { stroke-dashoffset: 1; } }

@media (prefers-reduced-motion: reduce) {
  * { animation: none !important; transition: none !important; }
}

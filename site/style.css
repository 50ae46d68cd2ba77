@import "stet/look";
@import "./layout.css";

@palette { color: #ffd95e; gray: cool }

:root {
  --left-foot: #ff9ec7;
  --right-foot: #86dcff;
  --both-feet: #ffe98a;
  --dusk: #1b1c4a;
  --slate: #262838;
  --cream: #fffaf0;
  --faint-chalk: #c6c9d8;
  --alarm: #ff8f85;
  --notice: #ffc48a;
  --font-size: 1rem;
  --font-heading: "Chalkboard SE", ui-rounded, "Comic Sans MS", var(--font-sans);
  color-scheme: dark;
}

/* This is the browser's text size, for whatever has more room than the panels. */
@property --chosen-size { syntax: "<length>"; inherits: true; initial-value: 16px }
body { font-size: medium; --chosen-size: 1em }

/* The street's colors at each hour of the day. */
.noon {
  --sky-high: #62b8ee;
  --sky-low: #dcf3fb;
  --sun: #fffbe0;
  --sun-height: -42px;
  --lawn: #7fbf63;
  --sidewalk: #515664;
  --glass: #b5e0f2;
  --daylight: 100%;
  --starlight: 0;
}

.afternoon {
  --sky-high: #7db0e0;
  --sky-low: #ffe7b3;
  --sun: #fff3b8;
  --sun-height: -26px;
  --lawn: #93b957;
  --sidewalk: #575461;
  --glass: #d5e6e6;
  --daylight: 94%;
  --starlight: 0;
}

.sunset {
  --sky-high: #6a5aa8;
  --sky-low: #ffa877;
  --sun: #ffdf8f;
  --sun-height: -4px;
  --lawn: #66894f;
  --sidewalk: #4a4459;
  --glass: #ffd98a;
  --daylight: 72%;
  --starlight: 0.3;
}

.night {
  --sky-high: #10173d;
  --sky-low: #39447f;
  --sun: #e9edff;
  --sun-height: -44px;
  --lawn: #2b4d4a;
  --sidewalk: #2f3349;
  --glass: #ffe28a;
  --daylight: 40%;
  --starlight: 1;
}

.dawn {
  --sky-high: #8f9fe0;
  --sky-low: #ffd3d6;
  --sun: #fff0d0;
  --sun-height: -12px;
  --lawn: #6da56b;
  --sidewalk: #4c4f63;
  --glass: #f6e3c8;
  --daylight: 84%;
  --starlight: 0;
}

main {
  position: fixed;
  inset: 0;
  overflow: hidden;
  font-size: 1rem;
}

.scene {
  position: absolute;
  inset: 0;
  width: 100%;
  height: 100%;
  cursor: crosshair;
  outline: none;
  touch-action: none;
  user-select: none;
}

.panel {
  padding: 0.75rem 1rem;
  border-radius: 0.9rem;
  background: var(--slate);
  color: var(--cream);
  box-shadow: 0 3px 12px #0000002a;
  pointer-events: auto;
}

.tone-good { --tone: #9df0b4 }
.tone-poor { --tone: var(--both-feet) }
.tone-bad { --tone: var(--alarm) }

dialog, dialog::backdrop { pointer-events: auto }
dialog { background: var(--slate); font-size: clamp(1rem, 4.4vmin, var(--chosen-size)) }

@keyframes pop { from { opacity: 0; scale: 0.7 } }

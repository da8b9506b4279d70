@import "stet/look";

@palette { color: #1d5fd0; gray: cool }

:root {
  --font-size: 14px;
  --radius: 8px;

  /* These are the colours of the drawings. */
  --sky-top: light-dark(#d9eafa, #101c2e);
  --sky-bottom: light-dark(#fbf3e4, #26252b);
  --sky-middle: light-dark(#eaeeef, #1b202c);
  --ground: light-dark(#d9b48f, #4a3626);
  --steel: light-dark(#66768a, #8797ab);
  --clear: light-dark(#14914f, #43cf85);
  --blocked: light-dark(#d7281d, #ff7468);
}

.sky {
  display: block;
  width: 100%;
  background: linear-gradient(var(--sky-top), var(--sky-bottom));
}

svg text { user-select: none }

/* An antenna has its status's colour wherever it's drawn or named. */
.installed { --tone: light-dark(#3d4b5e, #c3cedc); --tint: light-dark(#c6cfda, #4c5868) }
.leaving { --tone: light-dark(#96560a, #f2b65a); --tint: light-dark(#f6d59c, #6b4c1d) }
.newcomer { --tone: light-dark(#1551b8, #8fbaff); --tint: light-dark(#8ab6fb, #2a5cae) }

/* A mount has its verdict's colour. */
.workable { --verdict: var(--clear) }
.obstructed { --verdict: var(--blocked) }
.overloaded { --verdict: light-dark(#8b46c9, #c79af2) }
.no_room { --verdict: transparent }
.out_of_range { --verdict: light-dark(#c9d0da, #434c5b) }

.piece { cursor: pointer; stroke: var(--tone); stroke-width: 1.3; stroke-linejoin: round }
.piece.newcomer { cursor: grab }
svg.dragging, svg.dragging .piece.piece { cursor: grabbing }
.piece.in-the-way { --tone: var(--blocked); stroke-width: 2.2 }
.piece.selected { stroke-width: 2.2 }
.piece.leaving .shell-part { stroke-dasharray: 4 2 }
.piece .grip { fill: transparent; stroke: none; pointer-events: none }
.piece.newcomer .grip { pointer-events: all }
.piece .bracket { stroke-width: 7 }
.piece .arm { stroke-width: 3 }
.piece .shell-part { fill: var(--tint) }
.piece .radome { fill: color-mix(in srgb, var(--tint) 30%, var(--card)) }
.piece .hub { fill: var(--tone) }

.beam {
  color: var(--clear);
  fill: currentColor;
  fill-opacity: 0.17;
  stroke: currentColor;
  stroke-dasharray: 6 4;
  pointer-events: none;
}
.beam.blocked { color: var(--blocked) }

body { background: var(--sidebar) }

.panel {
  border: 1px solid var(--border);
  border-radius: var(--radius);
  background: var(--card);
  overflow: hidden;
  min-width: 0;
}
.panel > header {
  display: flex;
  align-items: center;
  gap: 10px;
  min-height: 40px;
  padding: 4px 8px 4px 14px;
}
.panel > header h2 { margin: 0; font-size: 1em; font-weight: 650; white-space: nowrap }
.panel > header .end { margin-inline-start: auto }
.panel > header small {
  flex: 1;
  overflow: hidden;
  white-space: nowrap;
  text-overflow: ellipsis;
  color: var(--muted-foreground);
}

.app { display: flex; flex-direction: column; height: 100dvh; min-height: 600px }
.app > .alert { margin: 12px 12px 0 }
.app > main { flex: 1; min-height: 0; overflow: auto }


.screens { margin-inline-start: 24px; border: 0; box-shadow: none }
.screen { height: 100%; margin: 0; padding: 0 }

.workbench {
  display: grid;
  grid-template: "choices side dials" minmax(0, 1fr) / clamp(330px, 26vw, 420px) minmax(0, 1fr) clamp(270px, 24vw, 440px);
  gap: 12px;
  height: 100%;
  min-height: 0;
  padding: 12px;
}
.column { display: flex; flex-direction: column; gap: 12px; min-height: 0 }
.choices { grid-area: choices; overflow-y: auto }
.choices > .panel { flex: none }
.dials { grid-area: dials }
.dials > .panel { display: flex; flex: 1 1 0; flex-direction: column; min-height: 0 }
.dials > .wind { flex-grow: 1.15 }
.dials > .panel > svg { flex: 1 1 0; width: 100%; min-height: 0 }

.side-view { display: flex; grid-area: side; flex-direction: column }
.beside { display: flex; flex: 1; min-height: 0 }
.drawing { position: relative; flex: 1; min-width: 0 }
.drawing .sky { position: absolute; height: 100% }

.mounts.mounts { border: 0; border-radius: 0; font-size: 0.93em }
.mounts.mounts table { width: 100%; min-width: 0; table-layout: auto }
.mounts.mounts :is(td, th) { height: 29px; padding: 0 5px; white-space: nowrap }
.mounts.mounts :is(td, th):first-child { padding-inline-start: 14px }
.mounts.mounts :is(td, th):last-child { padding-inline-end: 14px }
.mounts .link { font-weight: 600 }
.mounts small { color: var(--muted-foreground) }
.mounts tr:has([aria-current="true"]) { --row-background: var(--selected) }
.no-mounts, .footnote { margin: 0; padding: 0 14px 12px }
.footnote { padding-top: 8px; color: var(--muted-foreground); font-size: 0.86em; line-height: 1.35 }

.form-dialog { width: min(620px, 100vw - 24px); max-width: none }
.fields {
  display: grid;
  grid-template-columns: repeat(3, minmax(0, 1fr));
  gap: 12px;
  align-items: start;
}
.fields .span-two { grid-column: span 2 }
.fields .input input, .position .input input { width: 0; flex: 1 }
.input { padding-inline-end: 10px }
.input:has([aria-invalid="true"]) { border-color: var(--destructive) }
.fields .field-error { display: block }
.form-dialog footer { flex-wrap: wrap; justify-content: start }

@media (min-width: 761px), print {
  .register.register table { width: 100%; min-width: 0; table-layout: auto }
  .register.register :is(td, th) { height: 34px; padding-block: 0 }

  /* A name or an operator wraps, even within a word, rather than push the figures off the page. */
  .register.register :is(.wraps, .link) { white-space: normal; overflow-wrap: anywhere }
  .register.register .wraps { min-width: 7em }
}

@media screen and (min-width: 761px) {
  .register.register :is(td, th):not(:first-child) { padding-inline-start: 6px }
  .register.register :is(td, th):not(:last-child) { padding-inline-end: 6px }
}

/* On a tablet, the two dials go below the side view. */
@media screen and (max-width: 1080px) {
  .app { height: auto }
  .workbench {
    grid-template: "choices side" 680px "dials dials" 440px / 330px minmax(0, 1fr);
    height: auto;
  }
  .dials { flex-direction: row }
}

/* On a phone, the drawing comes straight after the list of newcomers. */
@media screen and (max-width: 760px) {
  .workbench { display: flex; flex-direction: column; padding: 8px }
  .column { display: contents }
  .choices > .panel:not(:first-child) { order: 1 }
  .side-view { height: min(118vw + 30px, 80dvh) }
  .dials > .panel { flex: none; order: 2; height: 380px }
  .dials > .wind { height: 450px }
  .screens { order: 1; width: 100%; margin: 0 }
  .side-view > header small { white-space: normal; line-height: 1.1 }
  .fields { grid-template-columns: repeat(2, minmax(0, 1fr)) }
}

@media print {
  body { background: none }
  .app, .screen { display: block; height: auto }
  .app > main { overflow: visible }
  .app > .top-bar { display: none }
  .register.register { margin-inline: 0; font-size: 10.5px }
  .register.register :is(th, th *, .badge) { font-size: inherit }
  .register.register :is(td, th) { height: 22px; padding-inline: 4px }
  .register.register th svg { display: none }
}

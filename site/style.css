@import "stet/look";

@palette { color: #17507f; gray: warm }

:root {
  --font-size: 14px;
  --font-heading: "Iowan Old Style", Charter, Georgia, "Liberation Serif", serif;
  --desk: #ece6da;
  --key: #b4380c;
  --alarm: #c8281a;
  --amber: #f5a623;
  --tool: #0b6bcb;
  --good: #175c2c;
  --bad: #9c2114;
}

@media (prefers-color-scheme: dark) {
  :root { --desk: #262320; --key: #ffab80; --good: #9be0ae; --bad: #ffb4a8 }
}

h2 { display: flex; align-items: center; gap: 0.5rem; font: 700 1.15rem var(--font-heading) }
main h2 { margin: 0 }

.step {
  display: grid;
  place-items: center;
  width: 1.4rem;
  height: 1.4rem;
  border-radius: 50%;
  background: var(--primary);
  color: var(--primary-foreground);
  font: 600 0.8rem var(--font-sans);
}

.ink { fill: none; stroke: #000; stroke-linecap: round }
.hint { margin: 0; color: var(--muted-foreground); font-size: 0.8rem }
.spread { display: flex; align-items: center; justify-content: space-between; gap: 0.5rem }
.choice { display: grid; padding-block: 0.2rem; text-align: start }
.choice small { color: var(--muted-foreground) }

.workbench { display: grid; grid-template-columns: minmax(0, 1fr); padding: 0 }
.workbench > * { display: flex; flex-direction: column; gap: 1.1rem; min-width: 0; padding: 1rem 1.1rem }
.desk { background: var(--desk) }
.findings { display: flex; flex-direction: column; gap: 1.1rem }

/* In fewer columns, the checks come straight after the sheet that they're about. */
@media screen and (width < 1180px) {
  .desk { display: contents }
  .desk > section { padding: 1rem 1.1rem; background: var(--desk) }
  .desk > .preview + section { order: 1 }
}

@media screen and (min-width: 800px) {
  .workbench { grid-template-columns: minmax(340px, 2fr) minmax(0, 3fr) }
  .source { position: sticky; top: 0; grid-row: span 3; max-height: 100dvh }
}

/* With room for all three columns, each scrolls by itself and the sheet stays in view. */
@media screen and (min-width: 1180px) {
  .app { display: grid; grid-template-rows: auto minmax(0, 1fr); height: 100dvh }
  .workbench { grid-template: minmax(0, 1fr) / minmax(380px, 28%) minmax(0, 1fr) clamp(290px, 22%, 340px) }
  .workbench > div { position: relative; overflow-y: auto; scrollbar-width: thin }
  .source { grid-row: auto; padding-bottom: 0 }
  .desk { gap: 1.4rem; padding-inline: 1.5rem }

  /* Only what's under the sliders scrolls, so they don't move as warnings come and go. */
  .controls { gap: 0.6rem; padding-bottom: 0 }
  .findings {
    flex: 1 1 0;
    min-height: 12rem;
    margin-inline: -1.1rem;
    padding: 0 1.1rem 0.5rem;
    overflow-y: auto;
    scrollbar-width: thin;
  }
}

.printout { display: none }

/* Each sheet prints at its true size, with no margin that would make the browser shrink it. */
@page { margin: 0 }
@page a4 { size: 210mm 297mm }
@page a4-wide { size: 297mm 210mm }
@page letter { size: 8.5in 11in }
@page letter-wide { size: 11in 8.5in }
@page braille { size: 11in 11.5in }
@page braille-wide { size: 11.5in 11in }
@page a3 { size: 297mm 420mm }
@page a3-wide { size: 420mm 297mm }

@media print {
  .app { display: none }
  .printout { display: block }

  /* A leaf is a millimetre short of its paper, so that rounding never spills onto a blank page. */
  .leaf { overflow: hidden }
  .leaf + .leaf { break-before: page }

  .on-a4 { page: a4 }
  .on-a4.landscape { page: a4-wide }
  .on-letter { page: letter }
  .on-letter.landscape { page: letter-wide }
  .on-braille { page: braille }
  .on-braille.landscape { page: braille-wide }
  .on-a3 { page: a3 }
  .on-a3.landscape { page: a3-wide }
}

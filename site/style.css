@import "stet/look";
@palette { color: #0f7490; gray: warm }

:root { --font-size: 14px; --font-heading: "Iowan Old Style", Palatino, Georgia, serif; }
html, body { margin: 0; height: 100%; overflow: hidden; }

.workshop {
  display: grid;
  grid-template: "head head" auto "tools stage" minmax(0, 1fr) "foot foot" auto / auto minmax(0, 1fr);
  height: 100dvh;
  background: #faf7f0;
}

.workshop > header { grid-area: head; display: flex; align-items: center; gap: 1.5rem; padding: 0 1rem; border-bottom: 1px solid var(--border); }
h1 { margin: 0; font-size: 1.2rem; white-space: nowrap; }
[role=tablist] { flex: 1; min-width: 0; margin: 0; border: 0; box-shadow: none; }

.stage { grid-area: stage; position: relative; display: grid; grid-template-rows: auto minmax(0, 1fr); margin: 0; padding: 0; gap: 0; }
.story { margin: 0; padding: 0.45rem 1rem; font: italic 1rem/1.3 var(--font-heading); text-align: center; background: #efeadd; }
.stage .alert { position: absolute; inset: 40% auto auto 50%; translate: -50%; }
canvas { display: block; width: 100%; height: 100%; margin: 0; touch-action: none; }

.toolbox { grid-area: tools; display: flex; flex-direction: column; gap: 0.9rem; padding: 0.6rem; overflow: auto; border-right: 1px solid var(--border); }
.tools { display: grid; grid-template-columns: 1fr 1fr; gap: 2px; }
.tools button { flex-direction: column; gap: 3px; width: 3.9rem; height: auto; padding: 0.5rem 0 0.4rem; font-size: 0.78rem; }
.tools svg { width: 22px; height: 22px; }
.tools [aria-pressed=true] { color: var(--primary-foreground); background: var(--primary); }

.dyes { display: grid; grid-template-columns: repeat(3, auto); gap: 0.6rem; place-content: center; }
.dye { width: 1.8rem; height: 1.8rem; min-height: 0; border-radius: 50%; box-shadow: inset 0 -3px 5px #0003; }
.dye[aria-pressed=true] { outline: 2px solid var(--foreground); outline-offset: 2px; }
.dye-blue { background: #1aa7ec; }
.dye-green { background: #2fd08a; }
.dye-yellow { background: #ffd21f; }
.dye-orange { background: #ff7a29; }
.dye-pink { background: #ff3d8b; }
.dye-violet { background: #9161ff; }

.workshop > footer { grid-area: foot; display: flex; justify-content: space-between; gap: 0.2rem 2rem; padding: 0.45rem 1rem; white-space: nowrap; border-top: 1px solid var(--border); }
.workshop > footer p { margin: 0; }

canvas { cursor: crosshair; }
canvas.holding-move { cursor: grab; }
canvas.holding-move:active { cursor: grabbing; }
canvas.holding-pour { cursor: none; }

.controls { display: flex; gap: 2px; }
.controls [aria-pressed=true] { color: var(--primary-foreground); background: var(--primary); }
.hint { overflow: hidden; text-overflow: ellipsis; }
.books { display: flex; gap: 1.2rem; color: var(--muted-foreground); font-size: 0.85rem; font-variant-numeric: tabular-nums; }
.toasts { --toasts-inset: auto 1rem 3rem auto; }

@media (max-width: 1250px) {
  .workshop > header { flex-wrap: wrap; gap: 0 1rem; justify-content: space-between; }
  [role=tablist] { order: 1; flex-basis: 100%; }
  .workshop > footer { flex-direction: column; }
}

@media (max-height: 740px) {
  .tools { grid-template-columns: repeat(3, 1fr); gap: 2px 0; }
  .tools button { width: 2.64rem; font-size: 0.72rem; }
}

@media (max-width: 700px) {
  .workshop { grid-template: "head" auto "stage" minmax(0, 1fr) "tools" auto "foot" auto / minmax(0, 1fr); }
  .workshop > header { gap: 0; padding: 0.2rem 0.5rem 0; }
  h1 { font-size: 0.95rem; }
  .story { font-size: 0.9rem; }
  .toolbox { gap: 0.4rem; padding: 0.4rem; border: 0; }
  .tools { grid-template-columns: repeat(8, 1fr); }
  .tools button { width: auto; padding: 0.3rem 0; }
  .dyes { grid-template-columns: repeat(6, auto); }
  .hint { height: 2.8em; line-height: 1.4; white-space: normal; }
  .books { flex-direction: column; gap: 0; font-size: 0.75rem; white-space: normal; }
}

/* In a low window the bench comes first. All that's round it is thin, and scrolls by itself. */
@media (max-height: 360px), (max-width: 700px) and (max-height: 599px) {
  .workshop { grid-template: "head head" auto "tools stage" minmax(0, 1fr) "foot foot" auto / auto minmax(0, 1fr); }
  .workshop > header { flex-wrap: nowrap; gap: 0.3rem; padding: 0 0.4rem; }
  h1 { position: absolute; clip-path: inset(50%); }
  [role=tablist] { order: 0; }
  .stage { grid-template-rows: minmax(0, auto) minmax(150px, 1fr); }
  .story { max-height: 14dvh; padding: 0.2rem 0.5rem; font-size: 0.9rem; overflow: auto; }
  .toolbox { gap: 0.6rem; padding: 0.3rem 0.3rem 0.6rem; border-right: 1px solid var(--border); }
  .tools, .dyes { grid-template-columns: repeat(3, auto); }
  .tools button { width: 2.64rem; padding: 0.15rem 0; }
  .workshop > footer { gap: 0; padding: 0.2rem 0.5rem; }
  .hint { height: auto; font-size: 0.85rem; white-space: nowrap; overflow: auto; text-overflow: clip; scrollbar-width: none; }
  .books { flex-flow: row wrap; gap: 0 1.2rem; font-size: 0.75rem; }
}

@media (max-width: 480px) and (max-height: 599px) {
  .tools, .dyes { grid-template-columns: repeat(2, auto); }
}

@import "stet/look";
@palette { color: #0f7490; gray: warm }

/*
A window gets just one of three layouts, and each adds to the rules that they all share.

                       up to 700 wide    wider
  over 599 high        upright           roomy
  over 360, to 599     low               roomy
  up to 360            low               low

sizes.tests tries both sides of each size that's named in this file.
*/

:root { --font-size: 14px; --font-heading: "Iowan Old Style", Palatino, Georgia, serif; }
html, body { margin: 0; height: 100%; overflow: hidden; }

/* The toolbox is beside the bench, except in the upright layout. */
.workshop {
  display: grid;
  grid-template: "head head" auto "tools stage" minmax(0, 1fr) "foot foot" auto / auto minmax(0, 1fr);
  height: 100dvh;
  background: #faf7f0;
}

.workshop > header { grid-area: head; display: flex; align-items: center; justify-content: space-between; border-bottom: 1px solid var(--border); }
h1 { margin: 0; font-size: 1.2rem; white-space: nowrap; }
[role=tablist] { flex: 1; min-width: 0; margin: 0; border: 0; box-shadow: none; }
.controls { display: flex; gap: 2px; }
:is(.controls, .tools) [aria-pressed=true] { color: var(--primary-foreground); background: var(--primary); }

.stage { grid-area: stage; position: relative; display: grid; grid-template-rows: auto minmax(0, 1fr); margin: 0; padding: 0; gap: 0; }
.story { margin: 0; padding: 0.45rem 1rem; font: italic 1rem/1.3 var(--font-heading); text-align: center; background: #efeadd; }
.stage .alert { position: absolute; inset: 40% auto auto 50%; translate: -50%; }
canvas { display: block; width: 100%; height: 100%; margin: 0; touch-action: none; cursor: crosshair; }
canvas.holding-move { cursor: grab; }
canvas.holding-move:active { cursor: grabbing; }
canvas.holding-pour { cursor: none; }

.toolbox { grid-area: tools; display: flex; flex-direction: column; overflow: auto; }
.tools { display: grid; gap: 2px 0; }
.tools button { flex-direction: column; gap: 3px; height: auto; font-size: 0.72rem; }
.tools svg { width: 22px; height: 22px; }

/* toolbox.stet gives each dye its color. */
.dyes { display: grid; gap: 0.6rem; place-content: center; }
.dye { width: 1.8rem; height: 1.8rem; min-height: 0; border-radius: 50%; box-shadow: inset 0 -3px 5px #0003; }
.dye[aria-pressed=true] { outline: 2px solid var(--foreground); outline-offset: 2px; }

.workshop > footer { grid-area: foot; display: flex; flex-direction: column; justify-content: space-between; gap: 0.2rem 2rem; padding: 0.45rem 1rem; white-space: nowrap; border-top: 1px solid var(--border); }
.workshop > footer p { margin: 0; }
.books { display: flex; color: var(--muted-foreground); font-variant-numeric: tabular-nums; }
.toasts { --toasts-inset: auto 1rem 3rem auto; }

/* Roomy, as on a laptop. */
@media (width > 700px) and (height > 360px) {
  .workshop > header { padding: 0 1rem; }
  .toolbox { gap: 0.9rem; padding: 0.6rem; border-right: 1px solid var(--border); }
  .tools button { padding: 0.5rem 0 0.4rem; }
  .dyes { grid-template-columns: repeat(3, auto); }
  .hint { overflow: hidden; text-overflow: ellipsis; }
  .books { gap: 1.2rem; font-size: 0.85rem; }

  @media (width > 1250px) {
    .workshop > header { gap: 1.5rem; }
    .workshop > footer { flex-direction: row; }
  }

  @media (width <= 1250px) {
    .workshop > header { flex-wrap: wrap; gap: 0 1rem; }
    [role=tablist] { order: 1; flex-basis: 100%; }
  }

  @media (height > 740px) {
    .tools { grid-template-columns: 1fr 1fr; gap: 2px; }
    .tools button { width: 3.9rem; font-size: 0.78rem; }
  }

  @media (height <= 740px) {
    .tools { grid-template-columns: repeat(3, 1fr); }
    .tools button { width: 2.64rem; }
  }
}

/* Upright, as on a phone. The toolbox goes under the bench. */
@media (width <= 700px) and (height > 599px) {
  .workshop { grid-template: "head" auto "stage" minmax(0, 1fr) "tools" auto "foot" auto / minmax(0, 1fr); }
  .workshop > header { flex-wrap: wrap; gap: 0; padding: 0.2rem 0.5rem 0; }
  h1 { font-size: 0.95rem; }
  [role=tablist] { order: 1; flex-basis: 100%; }
  .story { font-size: 0.9rem; }
  .toolbox { gap: 0.4rem; padding: 0.4rem; }
  .tools { grid-template-columns: repeat(8, 1fr); }
  .tools button { width: auto; padding: 0.3rem 0; }
  .dyes { grid-template-columns: repeat(6, auto); }
  .hint { height: 2.8em; line-height: 1.4; white-space: normal; overflow: hidden; text-overflow: ellipsis; }
  .books { flex-direction: column; font-size: 0.75rem; white-space: normal; }

  @media (height > 740px) {
    .tools { gap: 2px; }
    .tools button { font-size: 0.78rem; }
  }
}

/* Low, where the bench comes first. All that's round it is thin, and scrolls by itself. */
@media (height <= 360px), (width <= 700px) and (height <= 599px) {
  .workshop > header { gap: 0.3rem; padding: 0 0.4rem; }
  h1 { position: absolute; clip-path: inset(50%); }
  .stage { grid-template-rows: minmax(0, auto) minmax(150px, 1fr); }
  .story { max-height: 14dvh; padding: 0.2rem 0.5rem; font-size: 0.9rem; overflow: auto; }
  .toolbox { gap: 0.6rem; padding: 0.3rem 0.3rem 0.6rem; border-right: 1px solid var(--border); }
  .tools, .dyes { grid-template-columns: repeat(3, auto); }
  .tools button { width: 2.64rem; padding: 0.15rem 0; }
  .workshop > footer { gap: 0; padding: 0.2rem 0.5rem; }
  .hint { font-size: 0.85rem; white-space: nowrap; overflow: auto; scrollbar-width: none; }
  .books { flex-wrap: wrap; gap: 0 1.2rem; font-size: 0.75rem; }

  @media (width > 1250px) {
    .workshop > footer { flex-direction: row; }
  }

  @media (width <= 700px) {
    .hint { line-height: 1.4; }
    .books { white-space: normal; }
  }

  @media (width <= 480px) {
    .tools, .dyes { grid-template-columns: repeat(2, auto); }
  }
}

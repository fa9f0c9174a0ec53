@import "stet/look";
@palette { color: #0f7490; gray: warm }

:root { --font-size: 14px; --font-heading: "Iowan Old Style", Palatino, Georgia, serif; }
html, body { margin: 0; height: 100%; overflow: hidden; }

.workshop {
  display: grid;
  grid-template: "head head" auto "tools stage" minmax(0, 1fr) "foot foot" auto / auto minmax(0, 1fr);
  height: 100dvh;
  background: #faf7f0;
}

.workshop > header { grid-area: head; display: flex; align-items: center; gap: 1.5rem; padding: 0 1rem; border-bottom: 1px solid var(--border); }
h1 { margin: 0; font-size: 1.2rem; white-space: nowrap; }
[role=tablist] { flex: 1; min-width: 0; margin: 0; border: 0; box-shadow: none; }

.stage { grid-area: stage; position: relative; display: grid; grid-template-rows: auto minmax(0, 1fr); margin: 0; padding: 0; gap: 0; }
.story { margin: 0; padding: 0.45rem 1rem; font: italic 1rem/1.3 var(--font-heading); text-align: center; background: #efeadd; }
.stage .alert { position: absolute; inset: 40% auto auto 50%; translate: -50%; }
canvas { display: block; width: 100%; height: 100%; margin: 0; touch-action: none; }

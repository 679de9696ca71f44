@import "stet/look";

@palette { color: #d6ac55; gray: warm }

:root {
  --font-heading: "Iowan Old Style", "Palatino Linotype", Palatino, "Book Antiqua", Georgia, serif;
  --font-size: 15px;
  --radius: 8px;

  --brass: #c9a24e;
  --brass-light: #f0d896;
  --ruby: #f0234f;
  --baize: #0c1917;
  --felt: #142723;
  --line: #c9a24e40;
  --faint: #a9b9b0;
  --paper: #f3ead3;

  --gutter: 12px;
  --stage: clamp(432px, 100dvh - 362px, 720px);
}

body { background: var(--baize) radial-gradient(ellipse at 50% 0, #1a312b, transparent 70%) no-repeat }

/* Each job has one color, wherever it's shown. */
.job-step { --job: #6fd6a4 }
.job-turn { --job: #74bcff }
.job-blink { --job: #ffd95e }
.job-wings { --job: #dba6ff }

.workshop { max-width: 1680px; min-height: 100dvh; margin: 0 auto; padding: 0 16px 24px; background: none }
.workshop > main { display: grid; grid-template-columns: minmax(0, 1fr); gap: var(--gutter) }

.masthead { display: flex; flex-wrap: wrap; align-items: center; justify-content: space-between; gap: 8px 24px; padding: 10px 0 }
.masthead hgroup { display: block; margin: 0 }
.masthead h1 { margin: 0; font-size: 1.5rem; font-weight: 500; line-height: 1.1; letter-spacing: 0; color: var(--brass-light) }
.masthead hgroup p { margin: 0; font: italic 0.9rem/1.3 var(--font-heading); color: var(--faint) }

/* A browser gives no click if what was pressed has gone by the release, and a glow, a label or an icon can. So a button takes the press itself. */
button * { pointer-events: none }

.panel { padding: 14px 16px; border: 1px solid var(--line); border-radius: 12px; background: var(--felt) }

/* It stays in sight, since it's the reason that the buttons below it are out of use. */
.watching { position: sticky; top: 6px; z-index: 5; display: flex; flex-wrap: wrap; align-items: center; justify-content: center; gap: 6px 16px; padding-block: 8px; border-color: var(--brass) }
.watching p { margin: 0; font: 1.1rem var(--font-heading); color: var(--brass-light) }

/* Stet's notice of a failed save is at the foot of the window too, so the toasts go above it. */
:root:has(#notices p) { --notice-room: 6.5rem }
.toasts { --toasts-inset: auto 1rem calc(1rem + var(--notice-room, 0px)) auto }

h2, h3 { margin: 0; font-family: var(--font-heading); font-weight: 500; color: var(--brass-light) }
dialog.confirm h2 { margin-bottom: 1rem }

.masthead [role="tablist"] { margin: 0; border: 0; box-shadow: none }
.masthead [role="tab"] { font: 1.15rem var(--font-heading) }
.masthead [role="tab"][aria-selected="true"] { color: var(--brass-light) }
.workshop [role="tabpanel"] { margin: 0; padding: 0 }

/* The look's buttons and fields are tinted to match the baize. */
.workshop {
  --background: var(--baize);
  --card: var(--felt);
  --popover: #1b332e;
  --secondary: #28443d;
  --muted: #28443d;
  --accent: #33544b;
}

@media (width < 720px) {
  :root { --stage: 400px }
  .workshop { padding-inline: 10px }
  .masthead [role="tablist"] { order: 1; flex-basis: 100%; justify-content: space-around }
}

/* In high contrast, whatever is picked takes the system's colors for that, over any of its own. */
@media (forced-colors: active) {
  .workshop :is([aria-pressed="true"], [aria-current="true"], [aria-selected="true"]) { background: Highlight !important; color: HighlightText !important; box-shadow: none !important }
}

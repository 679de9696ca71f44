@import "stet/look";

@palette { color: #d6ac55; gray: warm }

:root {
  --font-heading: "Iowan Old Style", "Palatino Linotype", Palatino, "Book Antiqua", Georgia, serif;
  --radius: 8px;

  --brass: #c9a24e;
  --brass-light: #f0d896;
  --ruby: #f0234f;
  --baize: #0f1f1c;
}

body { background: var(--baize) }

/* Each job has one color, wherever it's shown. */
.job-step { --job: #6fd6a4 }
.job-turn { --job: #74bcff }
.job-blink { --job: #ffd95e }
.job-wings { --job: #dba6ff }

.founders { display: grid; grid-template-columns: repeat(3, 1fr); grid-auto-rows: 520px; background: var(--baize) }

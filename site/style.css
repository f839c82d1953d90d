@import "stet/look";

@palette { color: #3b5bdb; gray: warm }

:root {
  --font-size: 14px;
  --spacing: 3.5px;
  --mono: ui-monospace, "SF Mono", Menlo, Consolas, "Liberation Mono", monospace;
  --paper: light-dark(#f8f5ee, #161514);
  --wire: light-dark(#6f6a60, #9b968c);
  --sheet: light-dark(#fff, #232220);
}

/* Each table has its own hue, which the columns that point at it share. */
.tinted {
  --chroma: 1;
  --ink: light-dark(oklch(0.45 calc(0.11 * var(--chroma)) var(--hue)), oklch(0.82 calc(0.09 * var(--chroma)) var(--hue)));
  --wash: light-dark(oklch(0.94 calc(0.04 * var(--chroma)) var(--hue)), oklch(0.32 calc(0.045 * var(--chroma)) var(--hue)));
}

.tinted.linking { --chroma: 0.1 }

/* What a deletion does has the same colors wherever it's shown. */
.fate-picked { --fate: light-dark(#26231f, #f1ede4) }
.fate-cascade { --fate: light-dark(#cf2e3b, #ff7d85) }
.fate-clear { --fate: light-dark(#a86200, #f5b544) }
.fate-block { --fate: light-dark(#8a33cc, #cf9bff) }
.fate-hand_over { --fate: light-dark(#0a7a4b, #5fdba0) }

@import "stet/look";

@palette { color: #f6c453 }

:root {
  --ink: #241b38;
  --safe: #7fe0a3;
  --strained: #ffd166;
  --overloaded: #ff8a80;
  --background: #171531;
  --card: #221f44;
  --popover: #221f44;
  --muted: #2c2953;
  --accent: #37336a;
  --border: #3b3769;
  --foreground: #f7f1e6;
  --muted-foreground: #b9b4d9;
  --radius: 10px;
  --font-heading: ui-rounded, "Arial Rounded MT Bold", "Trebuchet MS", system-ui, sans-serif;
}

/* The cartoon's outline. */
.inked { stroke: var(--ink); stroke-width: 2; stroke-linecap: round; stroke-linejoin: round }
.scene text { font-weight: 700; text-anchor: middle; font-variant-numeric: tabular-nums }

.safe { color: var(--safe) }
.strained { color: var(--strained) }
.overloaded { color: var(--overloaded) }

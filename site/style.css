@import "stet/look";

@palette { color: #f6c453 }

/* The page is always dark. */
:root:has(.dark) {
  --ink: #241b38;
  --safe: #7fe0a3;
  --strained: #ffd166;
  --overloaded: #ff8a80;
  --background: #171531;
  --card: #221f44;
  --popover: #221f44;
  --muted: #2c2953;
  --secondary: #322e5e;
  --accent: #37336a;
  --border: #3b3769;
  --foreground: #f7f1e6;
  --muted-foreground: #b9b4d9;
  --radius: 10px;
  --font-heading: ui-rounded, "Arial Rounded MT Bold", "Trebuchet MS", system-ui, sans-serif;
}

/* The cartoon's outline. */
.inked { stroke: var(--ink); stroke-width: 2; stroke-linecap: round; stroke-linejoin: round }
.scene text { font-weight: 700; text-anchor: middle; font-variant-numeric: tabular-nums }

.safe { color: var(--safe) }
.strained { color: var(--strained) }
.overloaded { color: var(--overloaded) }

/* The frame. The picture is as large as the window's height allows, with the panel beside it. */
.game {
  --panel-width: 410px;
  --picture-width: max(560px, (100dvh - 178px) * 1.3);
  max-width: calc(var(--picture-width) + var(--panel-width) + 56px);
  margin: 0 auto;
  padding: 0 20px 12px;
}

.masthead { display: flex; flex-wrap: wrap; align-items: center; gap: 4px 8px; min-height: 66px }
.masthead h1 { margin: 0 auto 0 0; font-size: 1.6rem; color: #f6c453 }
.camp { padding: 0; display: grid; grid-template-columns: minmax(0, 1fr) var(--panel-width); gap: 16px }
.nights { gap: 2px; border: 0; box-shadow: none }
.nights [role=tab] { flex-direction: column; gap: 2px; height: auto; padding: 5px 12px; border: 0; border-radius: 10px }
.nights [aria-selected=true] { background: var(--accent); box-shadow: none }
.nights .stars { font-size: 0.7rem }
.theater { display: grid; grid-template-columns: minmax(0, 1fr); gap: 12px; align-content: start }
.viewport { position: relative; overflow: clip; border-radius: 16px }
.stage { display: block; width: 100%; user-select: none }
.stage.rigging { touch-action: manipulation }

/* Chromium ignores touch-action on an inline element, even in an <svg>. */
.stage.rigging :is(.controls, .bag) { display: block; touch-action: none }

/* The rig's controls and the wall's share these. */
.halo { fill: transparent; stroke-width: 2.5 }
.mover, .end-handle { cursor: grab }
:is(.mover, .end-handle):active { cursor: grabbing }

.panel {
  display: flex;
  flex-direction: column;
  gap: 18px;
  contain: size;
  min-height: min(100dvh - 84px, 720px);
  overflow-y: auto;
  padding: 18px 20px;
  border-radius: 16px;
  background: var(--card);
}

.panel section { display: grid; grid-template-columns: minmax(0, 1fr); gap: 6px }
.panel :is(h2, h3, p, ul, ol) { margin: 0 }
.panel :is(ul, ol) { padding: 0; list-style: none }
.panel h2 { font-size: 1.5rem; line-height: 1.15 }
.panel h3 { font-size: 1rem }
.panel details p { margin: 6px 0 10px }
.panel :is(h2, details p) { overflow-wrap: anywhere }
.eyebrow { color: #f6c453; font-size: 0.75rem; font-weight: 700; letter-spacing: 0.1em; text-transform: uppercase }
.heading-row { display: flex; align-items: center; justify-content: space-between }

/* The list of straps. */
.rig-heading { display: flex; align-items: center; gap: 2px }
.rig-heading h3 { flex: 1 }

/* Its height is fixed, so the controls below stay under the pointer as "Back to my rig" goes. */
.rig-status { display: flex; align-items: center; justify-content: space-between; height: 1.5rem }
.spares { font-size: 0.85rem }
.straps li { margin: 0 -8px; border-radius: 10px }
.straps li:is(.open, :hover) { background: var(--muted) }
.strap-row { display: flex; align-items: center; gap: 10px; width: 100%; padding: 6px 8px }
.length { margin-left: auto; font-variant-numeric: tabular-nums }
.adjuster { display: grid; gap: 8px; padding: 2px 8px 10px }
.slider { display: flex; align-items: center; gap: 10px }
.slider input { flex: 1; min-width: 0 }
.fit { margin-right: auto }

.strap-chip {
  display: inline-grid;
  place-items: center;
  flex: none;
  width: 22px;
  height: 22px;
  border-radius: 50%;
  color: var(--ink);
  font-size: 0.8rem;
  font-weight: 700;
}

/* Setting a wall. The bar stays in view above the long form, so that Undo is always at hand. */
.setter-bar { position: sticky; top: -18px; z-index: 1; display: flex; align-items: center; gap: 8px; margin: -10px 0; padding: 10px 0; background: var(--card) }
.setter-bar .end { margin-left: auto }
.setter li { display: flex; align-items: center; gap: 6px; padding: 2px 0 }
.setter li > :is(input, select) { flex: 1; min-width: 0 }
.setter .input { flex: none; width: 7rem }
.event-row { display: flex; flex: 1; align-items: center; justify-content: start; gap: 10px; padding: 6px 8px; margin-left: -8px; border-radius: 10px }
.event-row:hover { background: var(--muted) }
.letter { width: 1em }
.gear { display: grid; grid-template-columns: 1fr 1fr; gap: 12px }

/* The forecast and the log. */
.events li { display: flex; align-items: center; gap: 10px; padding: 2px 0; font-variant-numeric: tabular-nums }
.events time { color: var(--muted-foreground) }

/* The loads during the night. */
.meters li { display: grid; grid-template-columns: auto 1fr auto; align-items: center; gap: 2px 10px; padding: 4px 0 }
.meters strong { font-variant-numeric: tabular-nums }
.meters .strap-chip { grid-row: span 2 }
.bar { grid-column: span 2; height: 6px; border-radius: 3px; background: var(--background) }
.bar span { display: block; height: 100%; border-radius: inherit }

/* The morning report. */
.verdict .stars { font-size: 1.5rem }
.stars, .stars span { display: inline-flex; color: #7772a8 }
.stars .earned { color: #f6c453 }
.stars .earned svg { fill: currentColor }
.goals li { display: flex; align-items: center; gap: 8px; padding: 1px 0 }
.teapot-news { display: flex; align-items: center; gap: 10px; padding: 6px 10px; border-radius: 12px; background: var(--muted) }
.summit { padding: 10px; border-radius: 12px; background: #f6c453; color: var(--ink); font-weight: 700; text-align: center }
.protractor { flex: none; width: 76px }
.loads tr { --row-background: var(--card) }
.loads { flex: none; font-size: 0.85rem }
.loads :is(td, th) { height: auto; padding: 4px 6px }
.named { display: flex; align-items: center; gap: 8px; line-height: 1.15; text-align: left }
.trace { display: block; width: 60px; fill-opacity: 0.35; stroke-linejoin: round }

.help { width: 38rem }
.help h2 { margin: 0 }
.help h3 { margin: 16px 0 4px; color: #f6c453 }
.help :is(ul, p, dl) { margin: 0 }

/* The words on the picture. */
.caption {
  position: absolute;
  margin: 0;
  padding: 6px 14px;
  border-radius: 18px;
  background: #171531dd;
  pointer-events: none;
}

.advice { right: 12px; bottom: 12px; max-width: 25%; padding: 10px 14px; border-radius: 12px }
.readout { right: 12px; bottom: 12px; display: flex; align-items: center; gap: 10px; font-variant-numeric: tabular-nums }
.clock { font-size: 1.3rem }
.tilt { min-width: 3.6em }
.spirit-level { position: relative; width: 64px; height: 14px; border-radius: 7px; background: #8fc44e }
.spirit-level span { position: absolute; top: 2px; width: 10px; height: 10px; translate: -50%; border-radius: 50%; background: white }

/* The timeline. Its icons are inset by half of the slider's thumb, so that they line up with it. */
.timeline { display: flex; align-items: center; gap: 8px; padding: 10px 14px; border-radius: 16px; background: var(--card) }
.bedtime { flex: none; min-width: 10.5rem; height: 3rem; font-size: 1rem; font-weight: 700 }
.track { display: grid; flex: 1; margin: 0 10px }
.track input { width: 100%; margin: 0 }
.cues { --pitch: 1.3em; --earliest: 0%; position: relative; height: 22px; margin: 0 8px }

/* An icon is over its own time, unless it has to make way for the one before, or leave room for
   those that follow. */
.cue { --place: max(var(--time), var(--earliest)) }
.later-cues { --earliest: calc(var(--place) + var(--pitch)) }
.cue > span { position: absolute; left: min(var(--place), 100% - var(--later-count) * var(--pitch)); translate: -50% }
.cue-icon { display: inline-flex; vertical-align: middle }
.hours { display: flex; justify-content: space-between; margin: 0 -7px; font-size: 0.75rem }

/* Nine tabs fit only without the word "Night". */
@media (601px <= width <= 1100px) {
  .nights:has([role=tab]:nth-child(9)) .wide-only { display: none }
  .nights:has([role=tab]:nth-child(9)) [role=tab] { padding-inline: 8px }
}

@media (max-width: 940px) {
  .game { padding: 8px 10px 20px; max-width: 760px }
  .camp { grid-template-columns: minmax(0, 1fr); gap: 12px }
  .panel { contain: none; min-height: 0; overflow-y: visible; padding: 16px }
  .setter-bar { top: 0 }

  /* The selected strap's controls stay on the screen, so that the picture can be watched. */
  .game:has(.open) { padding-bottom: 150px }
  .straps li.open { position: fixed; z-index: 1; inset: auto 8px 8px; margin: 0; padding: 4px; box-shadow: 0 0 0 1px var(--border), 0 0 24px #000a }
}

/* On a phone most of the sky is cropped, which leaves more room for fingers. The 600px
   and the 124% are in picture/sizes.stet too, and sizes.tests checks that they agree. */
@media (max-width: 600px) {
  .stage { width: 124%; max-width: none }
  :is(.strap-tag, .anchor-label) > * { scale: 1.15 }
  .caption { position: static; max-width: none; min-height: 3.6rem; padding: 8px 14px; border-radius: 0; background: var(--muted) }
  .masthead { column-gap: 6px }
  .masthead h1 { font-size: 1.35rem }
  .nights { flex-basis: 100%; flex-wrap: wrap; order: 1; margin-bottom: 8px }
  .nights [role=tab] { flex: 1 0 13%; padding: 5px 0 }

  /* The walls that players set have a row of their own. */
  .nights [role=tab]:nth-child(n + 8) { flex-basis: 40%; flex-direction: row; gap: 8px; padding: 8px 0 }
  .timeline { flex-wrap: wrap }
  .bedtime { flex: 1 }
  .track { order: 1; flex-basis: 100% }
}

@import "stet/look";
@palette { color: #e0a64e; gray: warm }

:root { --font-size: 14px; --font-heading: "Iowan Old Style", Palatino, Georgia, serif; }

html, body { margin: 0; overscroll-behavior: none; }

/* Where the window is too short for everything, the page scrolls and nothing is squeezed. */
main { display: flex; flex-direction: column; min-height: 100dvh; background: #17110e; }

.stage { position: relative; flex: 1; min-height: 14rem; overflow: hidden; }
#loom { position: absolute; inset: 0; width: 100%; height: 100%; touch-action: none; }
#loom[data-part="warp"] { cursor: crosshair; }
#loom[data-part="shafts"] { cursor: cell; }
#loom[data-part="cloth"] { cursor: grab; }
#loom[data-part="cloth"].tracing { cursor: crosshair; }
#loom[data-part="bolt"] { cursor: pointer; }
#loom:focus-visible { outline: 2px solid #e0a64e; outline-offset: -2px; }
.key-hint {
  display: none; position: absolute; bottom: 0.1rem; right: 0.5rem; z-index: 2; margin: 0; padding: 0 0.5em;
  border-radius: 2px; font-size: 0.85rem; color: #33200f; background: #f3e6c8; pointer-events: none;
}
canvas:focus-visible ~ .key-hint { display: block; }
.key-cursor {
  position: absolute; width: 1.1rem; height: 1.1rem; translate: -50% -50%; pointer-events: none;
  border: 2px solid #fff; border-radius: 50%; box-shadow: 0 0 0 1.5px #000, inset 0 0 0 1px #000;
}
.no-gpu { position: absolute; inset: 40% 1rem auto; text-align: center; }

/* The buttons that lie over the loom share a row, which wraps so that none can cover another. */
.overlay { position: absolute; inset: 0 0 auto; display: flex; flex-wrap: wrap; align-items: start; pointer-events: none; }
.overlay > * { pointer-events: auto; }
.return { margin: 0.6rem 2.5rem 0 auto; }

/* The tray lies on the floor and the rail, so that the loom keeps all its room. */
.tray {
  display: flex; align-items: center; gap: 1px; margin: 0.3rem 0.3rem 0 1.6rem; padding: 2px;
  border-radius: 0.6rem; background: #17110ee6; box-shadow: 1px 1px 4px #0009;
}
.tray.upright { flex-direction: column; margin-top: 0.2rem; margin-left: 1px; }
.tray .choice { align-content: center; gap: 0; width: auto; min-width: 2.6rem; height: auto; min-height: 2.3rem; padding: 0.1rem; font-size: 0.72rem; line-height: 1.1; }
.tray:not(.upright) .traced { grid-auto-flow: column; gap: 0.4rem; padding-inline: 0.4rem; }

/* A miniature's size is set across its 96 threads. */
.easel { display: block; width: auto; height: var(--across, 192px); image-rendering: pixelated; }
.easel.upright { width: var(--across, 192px); height: auto; }
.traced .easel { --across: 42px; image-rendering: auto; }
.planner { --popover-width: 20rem; }
.planner fieldset { display: flex; justify-content: center; gap: 0.4rem; margin: 0.6rem 0 0; padding: 0; border: 0; }
.planner legend { width: 100%; text-align: center; }
.planner figure { display: grid; justify-items: center; gap: 0.3rem; margin: 0; }

/* The tags are stacked among themselves, and all lie under the buttons. */
.tags { position: absolute; inset: 0; isolation: isolate; pointer-events: none; user-select: none; }
.tags.upright { writing-mode: sideways-lr; }
.tags.faint { opacity: 0.1; }
.tag, .gauge {
  position: absolute; margin-block-start: -0.7em; padding-inline: 0.5em; border-radius: 2px;
  overflow: hidden; white-space: nowrap; text-overflow: ellipsis;
  font: clamp(10px, 1.6vmin, 14px) / 1.4 var(--font-heading);
  color: #33200f; background: #f3e6c8; box-shadow: 1px 1px 3px #0009;
}

/* A sample's panel is short, so its tag has two lines. One that's cut short hangs below the next. */
.tags .sample { max-block-size: 2lh; padding-inline: 0.15em; white-space: normal; line-height: 1.25; }
.tags .cut-short { max-block-size: 1lh; margin-block-start: 0.8em; z-index: 1; }
.tag.cut-short { min-inline-size: min-content; }
.cut-short .lead { white-space: nowrap; }
.gauge { visibility: hidden; }
.gauge::before { content: attr(data-words); }
.tag.coming { background: #c5d5e6; }

.heading { display: flex; align-items: center; gap: 0.25rem 1rem; padding: 0.5rem 1.25rem; }
.heading hgroup { flex: 1; min-width: 0; }
.heading h1 { margin: 0; font-size: 1.45rem; font-weight: 400; color: #f3e6c8; white-space: nowrap; }

/* The caption's height is fixed, so that the loom doesn't move when its words change. */
.heading .caption { margin: 0; height: 1lh; overflow: hidden; font-size: 0.9rem; color: #d8c9ab; }

.figures { display: flex; gap: 0.5rem; margin: 0; white-space: nowrap; }
.figures div { display: block; min-width: 4.2rem; }
.figures dd { margin: 0; font-variant-numeric: tabular-nums; color: #f3e6c8; }
.figures dt, .toolbar legend { font-size: 0.75rem; font-weight: 400; color: var(--muted-foreground); }

.toolbar { display: flex; flex-wrap: wrap; justify-content: center; gap: 0.35rem 1vw; padding: 0.5rem 0.75rem 0.7rem; }
.toolbar fieldset { display: block; margin: 0; padding: 0; border: 0; }
.toolbar legend { margin: 0 0 0.15rem; padding: 0 0.25rem; }
.toolbar input { width: 7rem; }

.choices { display: flex; align-items: center; gap: 1px; height: 2rem; }
.choice { display: grid; place-items: center; width: clamp(1.65rem, 2.5vw, 2rem); height: 2rem; min-height: 0; padding: 0; border-radius: 0.5rem; color: #cdbfa3; }
.choice:hover { background: #ffffff14; }
.choice[aria-pressed="true"] { color: #ffd98a; background: #e0a64e26; box-shadow: inset 0 0 0 1.5px #e0a64e; }
.choice[aria-disabled="true"] { opacity: 0.35; background: none; cursor: default; }
.choice.named { align-content: center; gap: 0; width: auto; height: 2.3rem; padding-inline: 0.35rem; font-size: 0.72rem; line-height: 1.1; }
.choice.named svg { width: 1rem; height: 1rem; }
.choice .picture { width: 1.4rem; height: 1.4rem; }

dialog.help { width: min(38rem, 100vw - 2rem); }
dialog.help h2, .comparison h2 { font: 1.45rem var(--font-heading); outline: none; }
dialog.help p { color: inherit; }
dialog.help b { color: #ffd98a; }

/* Only the samples scroll, so that the tracing stays beside them. */
dialog.comparison {
  display: grid; grid-template: auto minmax(0, 1fr) / auto minmax(0, 1fr); gap: 0.75rem 1.25rem;
  width: min(76rem, 100vw - 1rem); max-width: none; max-height: calc(100dvh - 1rem); padding: 0.9rem;
}
.comparison > header { grid-column: 1 / -1; display: flex; align-items: center; justify-content: space-between; }
.comparison :is(h2, h3, figure, ol, dl, dd, p, footer) { margin: 0; }
.comparison ol { display: grid; grid-template-columns: repeat(auto-fill, minmax(12rem, 1fr)); gap: 1rem; padding: 0; overflow-y: auto; }
.comparison li { display: flex; flex-direction: column; align-items: start; gap: 0.3rem; margin: 0; }
.comparison h3, .comparison figcaption { font: 0.95rem var(--font-heading); color: #f3e6c8; }
.comparison figcaption { margin-top: 0.3rem; }
.comparison dl { display: flex; gap: 0 0.7rem; }
.comparison dl div { display: block; }
.comparison dt { font-size: 0.75rem; white-space: nowrap; }
.comparison li p { font-size: 0.8rem; line-height: 1.25; color: #ffd98a; }
.comparison footer { display: flex; gap: 0.4rem; margin-top: auto; padding: 3px; }

/* In the narrowest windows, a long tracing shrinks to leave room for the samples' buttons. */
.comparison:not(.upright) > figure .easel { max-width: calc(100vw - 12.5rem); object-fit: contain; object-position: top; }

dialog.comparison.upright { grid-template: auto auto minmax(0, 1fr) / minmax(0, 1fr); }
.comparison.upright figure { display: flex; align-items: center; gap: 0.75rem; }
.comparison.upright ol { grid-template-columns: repeat(auto-fill, minmax(min(20rem, 100%), 1fr)); }
.comparison.upright li { display: grid; grid-template-columns: auto 1fr; align-content: start; column-gap: 0.75rem; }
.comparison.upright :is(h3, li p, footer) { grid-column: 1 / -1; }
.comparison.upright h3 { order: -1; }
.comparison.upright dl { flex-direction: column; justify-self: stretch; }
.comparison.upright dl div { display: flex; align-items: baseline; justify-content: space-between; }

@media (max-width: 1080px) {
  .heading .caption { height: 2lh; font-size: 0.85rem; line-height: 1.3; }
}

@media (max-width: 720px) {
  .heading { flex-wrap: wrap; column-gap: 0.25rem; padding: 0.4rem 0.75rem; }
  .heading hgroup { flex-basis: 100%; }
  .heading h1 { font-size: 1.15rem; }
  .figures { flex: 1; gap: 0.25rem; }
  .figures div { flex: 0 1 4.2rem; min-width: auto; }
  .toolbar { column-gap: 0.6rem; padding-inline: 0.25rem; }
  .choice { width: 1.85rem; }
}

@media (max-height: 520px) {
  .heading h1 { display: none; }
  .stage { min-height: 8rem; }
  .planner .easel { --across: 96px; }
  .traced .easel { --across: 28px; }
  .toolbar { flex-wrap: nowrap; justify-content: safe center; overflow-x: auto; }
  .toolbar fieldset { flex: none; }
}

@import "stet/look";
@palette { color: #f0b545; gray: cool }

:root {
  --font-size: 14px;
  --font-heading: "Iowan Old Style", "Palatino Linotype", Palatino, Georgia, serif;
  --panel-width: 300px;
  --sea: #0d1428;
  --panel: #12162b;
  --well: #0b0e1f;
  --raised: #262b4a;
  --ivory: #f3e7cb;
  --faint: #a3a6c4;
  --straw: #f0b545;
}

html, body { margin: 0; height: 100%; overflow: hidden; background: var(--sea); color: var(--ivory); }
main { display: grid; grid-template: "panel stage" 100% / var(--panel-width) 1fr; height: 100dvh; }

/* The labyrinth */

.stage { grid-area: stage; position: relative; min-width: 0; min-height: 0; }
.stage canvas { position: absolute; inset: 0; width: 100%; height: 100%; touch-action: none; }
.stage .tool-hay { cursor: grab; }
.stage .tool-walls { cursor: crosshair; }
.stage .tool-signs { cursor: pointer; }
.stage .tool-ask { cursor: help; }
.stage .about-to-carry { cursor: pointer; }
.notice { position: absolute; inset: 40% 1rem auto; text-align: center; }
.toasts { --toasts-inset: auto 1rem 4rem auto; }

/* An answer, which floats over the page. floating.stet places it, and sets --margin and
   --zoom-buttons-height. */

.room {
  position: fixed;
  z-index: 1;
  display: flex;
  align-items: start;
  width: min(350px, 100% - var(--panel-width) - 2 * var(--margin));
  pointer-events: none;
}
.room.standing { align-items: end; }
.answer, .prompt { border-radius: 8px; background: var(--raised); box-shadow: 0 2px 12px #000a; }
.answer {
  width: 100%;
  max-height: 100%;
  padding: 0 12px 10px;
  overflow-y: auto;
  scrollbar-width: thin;
  pointer-events: auto;
}
.prompt {
  grid-area: stage;
  place-self: start;
  z-index: 1;
  margin: var(--margin);
  padding: 8px 12px 10px;
  opacity: 0.9;
  pointer-events: none;
}
.prompt.low { align-self: end; }
.prompt small { color: var(--faint); font-size: 12px; }
.answer p, .prompt p { margin: 0; }
.answer header { position: sticky; top: 0; display: flex; align-items: center; padding-top: 8px; background: inherit; }
.answer .carry { flex: none; margin-right: 2px; padding-inline: 7px; background: var(--well); color: var(--straw); font-size: 12px; }
.answer h2 { flex: 1; margin: 0; font: 500 18px/1.3 var(--font-heading); }
.doing { color: var(--faint); font-size: 12px; }
.answer [aria-pressed=true] { background: var(--straw); color: var(--well); }
.answer blockquote { margin: 6px 0; padding: 0; border: 0; color: var(--ivory); font: italic 15px/1.3 var(--font-heading); }
.legs { display: flex; flex-wrap: wrap; gap: 3px; margin: 0 0 6px; padding: 0; list-style: none; }
.legs li { margin: 0; padding: 0 5px; border-radius: 4px; background: var(--well); font-size: 12px; }
.verdict { color: #8fe0b4; font-size: 12px; }
.verdict.wrong { color: #ff9f94; }
.answer .warning-held { margin-top: 4px; font-size: 12px; }
.notices { margin: 0; padding: 0; list-style: none; }
.notices li { margin: 2px 0 0; }

/* The panel */

.panel {
  grid-area: panel;
  display: flex;
  flex-direction: column;
  gap: 16px;
  padding: 18px;
  overflow-y: auto;
  background: var(--panel);
  border-right: 1px solid var(--raised);
}

.panel h1 { margin: 0 0 6px; font-size: 26px; font-weight: 500; line-height: 1.1; color: var(--straw); }
.panel p { margin: 0; }
.panel header p, .advice { color: var(--faint); font-size: 13px; line-height: 1.4; }

.panel .segmented { background: var(--well); }
.panel .segmented [aria-pressed=true] { background: var(--straw); color: var(--well); }
.toolbox .segmented { display: flex; width: 100%; margin-bottom: 8px; }
.toolbox button { flex: auto; gap: 4px; padding-inline: 4px; }
.advice { min-height: 2.8em; }

.chart { display: block; width: 100%; height: 56px; border-radius: 6px; background: var(--well); }
.chart .shaded { opacity: 0.15; }
.totals { display: flex; justify-content: space-between; margin: 10px 0 0; }
.totals div { display: flex; flex-direction: column; }
.totals dd { margin: 0; line-height: 1.2; font-variant-numeric: tabular-nums; }
.totals .total { order: -1; font-size: 18px; }
.totals .recent { font-size: 11px; }
.totals dt, .none { color: var(--faint); font-size: 12px; font-weight: 400; }

.board h2 {
  display: flex;
  justify-content: space-between;
  margin: 14px 0 4px;
  font: 600 11px/1.4 var(--font-sans);
  letter-spacing: 0.06em;
  text-transform: uppercase;
  color: var(--faint);
}
.board h2:first-child { margin-top: 0; }
.board h2 span { font-weight: 400; }

.rumors { display: grid; gap: 2px; margin: 0; padding: 0; list-style: none; }
.rumors li { margin: 0; }
.rumor {
  position: relative;
  display: grid;
  grid-template-columns: 13px minmax(66px, max-content) 1fr auto;
  align-items: center;
  gap: 7px;
  width: 100%;
  padding: 2px 7px;
  font-size: 13px;
  font-variant-numeric: tabular-nums;
  text-align: left;
}
.rumor:hover, .rumor[aria-pressed=true] { border-radius: 4px; box-shadow: inset 0 0 0 1px; }
.rumor .share { position: absolute; inset: 0; border-radius: 4px; background: currentColor; opacity: 0.16; }
.rumor .dome { height: 13px; border-radius: 50% 50% 15% 15% / 85% 85% 15% 15%; background: currentColor; }
.rumor.outdated .dome { border: 1.5px dashed; background: none; }
.rumor .name, .rumor .count { color: var(--ivory); }
.rumor .detail { color: var(--faint); font-size: 12px; }

.board { flex: 1; min-height: 150px; overflow-y: auto; scrollbar-width: thin; }

.transport { display: flex; gap: 4px; margin: -6px; }
.transport [aria-pressed=true] { background: var(--straw); color: var(--well); }
.transport .end { margin-left: auto; }

main dialog { background: var(--panel); color: var(--ivory); }
main dialog h3 { margin-bottom: 0; font-size: 16px; color: var(--straw); }
main dialog h2 { color: var(--straw); outline: none; }

@media (max-aspect-ratio: 1), (max-width: 640px) {
  main { grid-template: "stage" min(120vw, 58dvh) "panel" minmax(0, 1fr) / 100%; }
  .panel { gap: 10px; padding: 12px 16px 0; border-right: 0; border-top: 1px solid var(--raised); }
  .panel h1 { margin-bottom: 2px; font-size: 20px; }
  .room { width: min(374px, 100% - 2 * var(--margin)); }
  .prompt.low { margin-bottom: calc(var(--zoom-buttons-height) + var(--margin)); }
  .board { flex: 1 0 auto; overflow: visible; }
  .transport { position: sticky; bottom: 0; margin: 0 -6px; padding: 6px 0; background: var(--panel); }
}

@media (max-height: 400px) {
  .answer { padding-bottom: 4px; }
  .answer header { padding-top: 2px; }
  .answer h2 { font-size: 16px; line-height: 1.1; }
}

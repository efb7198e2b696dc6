@import "stet/look";
@import "./drawings.css";

@palette { color: #f5b800; gray: warm; buttons: ink }

:root {
  --desk: light-dark(#f1eee7, #161513);
  --paper: light-dark(#fffefb, #211f1c);
  --background: var(--paper);
  --ink: light-dark(#26231e, #eee9df);
  --faint: light-dark(#6b655a, #aaa395);
  --rule: light-dark(#ddd8cc, #3b3832);
  --yellow: #f9c416;
  --fail: light-dark(#c62f1e, #ff8571);
  --pass: light-dark(#1f7548, #6fd39c);
  --daylight: light-dark(#2b8fd6, #62b8f5);
}

html, body { background: var(--desk); color: var(--ink); }

.app { max-width: 1560px; margin-inline: auto; padding: 0 20px 40px; }
.app > main { display: grid; grid-template-columns: minmax(0, 1fr); gap: 16px; }
.panel { background: var(--paper); border: 1px solid var(--rule); border-radius: 12px; overflow: clip; }

.masthead { display: flex; flex-wrap: wrap; align-items: center; gap: 8px; padding-block: 12px; }
.masthead h1 { margin: 0 auto 0 0; font-size: 1.25rem; letter-spacing: -0.02em; }

.route-heading { display: flex; flex-wrap: wrap; align-items: center; gap: 8px 16px; padding: 10px 16px; }
.route-heading hgroup { display: flex; flex-wrap: wrap; align-items: baseline; gap: 0 12px; margin: 0 auto 0 0; }
.route-heading h2 { margin: 0; font-size: 1.1rem; overflow-wrap: anywhere; }
.route-heading p { margin: 0; color: var(--faint); }
.caution { margin: 0; padding: 8px 16px; background: color-mix(in srgb, var(--yellow) 22%, transparent); }

.open-route textarea { height: 8rem; field-sizing: fixed; font-family: ui-monospace, monospace; }
.open-route .drop { justify-content: center; padding: 16px; border: 1.5px dashed var(--rule); border-radius: 10px; }
.pair { display: grid; grid-template-columns: 1fr 1fr; gap: 12px; }

.bench { display: grid; grid-template-columns: minmax(0, 1fr) 244px; border-top: 1px solid var(--rule); }

.gauges { display: flex; flex-direction: column; border-left: 1px solid var(--rule); font-variant-numeric: tabular-nums; }
.gauges .position { margin: 0; padding: 12px 16px; font-weight: 600; }
.gauges .position::before {
  content: ""; display: inline-block; width: 28px; height: 9px; margin-right: 10px;
  border-inline: 3px solid var(--faint); background: var(--yellow);
}
.gauge { flex: 1; display: grid; align-content: center; gap: 2px; padding: 12px 16px; border-top: 1px solid var(--rule); }
.gauge h3 { margin: 0; color: var(--faint); font-size: 0.75rem; letter-spacing: 0.06em; text-transform: uppercase; }
.gauge strong { font-size: 2.25rem; line-height: 1.15; letter-spacing: -0.02em; }
.gauge p { margin: 0; font-size: 0.85rem; font-weight: 600; }
.gauge small { color: var(--faint); }
.gauge-within p { color: var(--pass); }
.gauge-over { color: var(--fail); background: color-mix(in srgb, var(--fail) 7%, transparent); }

.toolbar { display: flex; flex-wrap: wrap; align-items: center; gap: 2px; padding: 4px 8px 4px 16px; border-block: 1px solid var(--rule); }
.toolbar .sweep { min-width: 5rem; margin-right: 6px; }
.toolbar p { flex: 1 1 18rem; margin: 0; color: var(--faint); font-size: 0.8125rem; }

.failing { color: var(--fail); }
.passing { color: var(--pass); }
.tally { padding: 3px 12px; border-radius: 99px; background: color-mix(in srgb, currentColor 11%, transparent); font-weight: 600; text-decoration: none; }
.pin-number {
  display: inline-block; min-width: 20px; padding-inline: 5px; border-radius: 10px;
  background: var(--fail); color: var(--paper); font-size: 12px; font-weight: 700; line-height: 20px; text-align: center;
}
.lists .row-link { font-weight: 600; }

.desk { display: grid; grid-template-columns: minmax(0, 1fr) 360px; align-items: start; gap: 16px; }
.desk .panel { padding: 12px 16px 16px; }
.lists { display: grid; grid-template-columns: minmax(0, 1fr); gap: 16px; }
@media screen { #findings, #parts { max-height: 85vh; } #marks { max-height: 50vh; } }
#results > header { display: flex; flex-wrap: wrap; align-items: center; gap: 4px; }
#results [role="tablist"] { margin-right: auto; }
.swatch::before { content: ""; display: inline-block; width: 10px; height: 10px; margin-right: 8px; border-radius: 3px; background: var(--tint); }
.footnote { margin: 12px 0 0; color: var(--faint); font-size: 0.8125rem; }

#marking { display: grid; grid-template-columns: minmax(0, 1fr); gap: 12px; }
#marking > header { display: flex; align-items: center; gap: 12px; }
.lists h2 { margin: 0; font-size: 1rem; }
#marking > header p { flex: 1; margin: 0; color: var(--faint); font-size: 0.8125rem; }
.mark-form { display: flex; flex-wrap: wrap; align-items: end; gap: 12px 16px; max-width: none; }
.mark-form .input { width: 7rem; }
.mark-form input { min-width: 0; text-align: right; font-variant-numeric: tabular-nums; }
.mark-form footer { flex-basis: 100%; align-items: center; margin: 0; }
.mark-form footer p { flex-basis: 100%; margin: 0; font-size: 0.8125rem; }
.mark-actions { display: inline-flex; gap: 4px; }
#marks .mark-actions > button { margin-inline: 0; }
.mark-end { display: flex; align-items: end; gap: 4px; }

.limits { display: grid; gap: 6px; }
.limits header { display: flex; align-items: center; justify-content: space-between; }
.limits h2 { margin: 0; font-size: 1rem; }
.limits h3 { margin: 8px 0 0; padding-top: 12px; border-top: 1px solid var(--rule); font-size: 1rem; }
.limits label { display: flex; align-items: center; justify-content: space-between; font-weight: 400; }
.limits .input { flex: none; width: 7.25rem; margin: 0; }
.limits input { min-width: 0; text-align: right; font-variant-numeric: tabular-nums; }
.limits p { margin: 0; font-size: 0.8125rem; }

.help { width: 40rem; }
.help p { color: inherit; }
.help h2 { outline: none; }
.help > * + * { margin-top: 12px; }

/* On a small screen, the readings go above the drawings, where a finger doesn't cover them. */
@media (width < 900px), print {
  .bench, .desk { grid-template-columns: minmax(0, 1fr); }
  .gauges { order: -1; display: grid; grid-template-columns: repeat(3, minmax(0, 1fr)); border-left: 0; border-bottom: 1px solid var(--rule); }
  .gauges .position { grid-column: 1 / -1; padding-block: 6px; }

  /* Its height is fixed, so that a longer verdict doesn't move the drawing in the middle of a drag. */
  .gauge { align-content: start; height: 5.75rem; padding: 8px 4px 0 10px; }
  .gauge h3 { font-size: 0.6875rem; letter-spacing: 0; text-transform: none; }
  .gauge strong { font-size: 1.25rem; }
  .gauge p { font-size: 0.6875rem; line-height: 1.3; }
  .gauge:has(p) small { display: none; }
}

@media (width < 600px) {
  .app { padding-inline: 8px; }
  .gauge { height: 7.25rem; }
  .masthead h1 { flex-basis: calc(100% - 100px); }
  .masthead .primary { margin-left: auto; }
  #results [role="tablist"] { flex-basis: 100%; }
  .toolbar { justify-content: space-between; padding: 6px 10px; }
  .toolbar p { flex-basis: 100%; margin-bottom: 4px; }
}

.color-key { display: flex; flex-wrap: wrap; gap: 2px 16px; margin: 0; padding: 8px 16px; list-style: none; font-size: 0.8125rem; }
.color-key li { margin: 0; }
.key-finding { --tint: var(--fail); }
.key-level { --tint: var(--yellow); }
@media screen { .print-only { display: none; } }

/* A printout has the whole route, the list, and the marks and the limits that it was judged by. */
@media print {
  html, body { background: none; }
  .app { padding: 0; print-color-adjust: exact; }
  .masthead, .toolbar, .gauges, #stage > :is(#close-up, .trace), .desk header > button { display: none; }
  .frame, #results [role="tablist"], #marking.unmarked, #marking > header p, .mark-form, #marks tr > :last-child { display: none; }

  /* A grid's rows don't grow for the headings that a table repeats on each sheet. */
  .app > main, .desk, .lists, #marking { display: block; }
  .desk .panel { margin-top: 16px; }
  #marking > header { margin-bottom: 12px; }
  .lists header { break-after: avoid; }
  .limits { grid-template-columns: 1fr 1fr; column-gap: 24px; break-inside: avoid; }
  .limits > :not(label) { grid-column: 1 / -1; }
}

#stage > svg { display: block; width: 100%; user-select: none; font-size: 12px; }
#stage text { fill: var(--text, var(--faint)); font-variant-numeric: tabular-nums; }

.ground { fill: light-dark(#dad5ca, #3d3a34); }
.grain { fill: url(#aggregate); }
.aggregate { fill: none; stroke: light-dark(#bdb6a7, #57534a); stroke-linecap: round; }
.surface { fill: none; stroke: var(--ink); stroke-width: 1.25; stroke-linejoin: round; }

.part-walkway { --tint: #9a9382; }
.part-landing { --tint: #2fa56b; }
.part-short_flat { --tint: #ee8a1d; }
.part-ramp_up, .part-ramp_down { --tint: #4285dd; }
.part-step { --tint: #9a55d6; }
.part-crossing { --tint: #e26fb0; }
.part-street { --tint: #1b7f86; }
.part { --text: var(--ink); fill: var(--tint); font-weight: 600; text-anchor: middle; }
.part .wash { opacity: 0.07; }
.part .band { opacity: 0.24; }

.mark { --text: var(--ink); fill: var(--tint); text-anchor: middle; }
.mark path { stroke: var(--tint); stroke-width: 2; }

.ruler rect { fill: var(--paper); }
.ruler path { stroke: var(--ink); opacity: 0.09; }

.level { --text: #15200f; cursor: grab; }
.level .beam { fill: var(--yellow); }
.level .rail { fill: #c99400; }
.level .cap { fill: light-dark(#2a2722, #5e4a0c); }
.level .vial { fill: #a4e035; stroke: #2a2722; stroke-width: 1.5; }
.level .bubble { fill: #f7ffe3; }
.level .vial-marks { stroke: #2a2722; stroke-width: 0.8; }
.level .display { fill: #dce8cd; stroke: #2a2722; stroke-width: 1.5; }
.level .display.over { fill: #ffb3a6; }
.level .digits { font: 700 12px ui-monospace, monospace; text-anchor: middle; }
.daylight { fill: var(--daylight); opacity: 0.3; }
.daylight.over { fill: color-mix(in srgb, var(--fail) 45%, var(--paper)); opacity: 1; }
.feeler { stroke: var(--ink); }
.contact { fill: var(--ink); }

#close-up { touch-action: pan-y; cursor: crosshair; outline-offset: -2px; }
#close-up:focus:not(:focus-visible) { outline: none; }
#close-up.holding, #close-up.holding .level { cursor: grabbing; }

.strip { touch-action: pan-y; cursor: pointer; }
.frame { fill: var(--yellow); fill-opacity: 0.14; stroke: #dba400; stroke-width: 2; }
.here { fill: var(--yellow); stroke: #2a2722; stroke-width: 1.5; }

.failing-ground { fill: none; stroke: var(--fail); stroke-width: 2.5; stroke-linecap: round; stroke-linejoin: round; }
.bracket { fill: none; stroke: var(--fail); opacity: 0.65; }
.tag { --text: var(--paper); fill: var(--fail); font-weight: 700; text-anchor: middle; }

.trace { box-shadow: 0 1px var(--rule) inset; }
.trace .readings { fill: var(--daylight); opacity: 0.35; }
.trace .failures { fill: var(--fail); opacity: 0.85; }
.trace .limit { fill: none; stroke: var(--ink); stroke-dasharray: 4 4; opacity: 0.6; }

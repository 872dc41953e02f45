@import "stet/look";
@palette { color: #8f9cf0; buttons: ink }

:root { --night: #070914; --font-heading: "Iowan Old Style", Palatino, Georgia, serif; --font-size: 14px; }
html, body { height: 100%; margin: 0; background: var(--night); }

main { display: grid; grid-template: "panel sky" minmax(7rem, 1fr) "card sky" auto / 21.5rem minmax(0, 1fr); height: 100dvh; }
main.dark { --background: var(--night); --muted: #171b31; --secondary: #1b2039; --accent: #232949; --border: #262b48; --popover: #0e1124; --card: #0e1124; }

.sky { grid-area: sky; position: relative; overflow: hidden; user-select: none; }
.sky canvas { position: absolute; inset: 0; width: 100%; height: 100%; touch-action: none; cursor: crosshair; }
.sky .alert { position: absolute; inset: 40% 2rem auto; }

.sight { display: none; position: absolute; inset: 0; pointer-events: none; }
canvas:focus-visible ~ .sight { display: block; }
.sky canvas:focus-visible { outline: none; }
.sight svg { position: absolute; width: 1px; height: 1px; overflow: visible; fill: none; stroke: white; stroke-width: 2; stroke-linecap: round; filter: drop-shadow(0 0 2px black); }
.sight p { position: absolute; inset: auto 1rem 0.5rem; margin: 0; font-size: 0.85rem; text-align: center; text-wrap: balance; text-shadow: 0 0 3px black, 0 0 6px black; }

/* A mark's top left corner is on the place that it names, and its dot is centered there. */
.mark { position: absolute; padding: 3px 0 0 6px; font-size: 0.75rem; color: #dfe3f7; text-shadow: 0 0 3px black, 0 0 6px black; pointer-events: none; animation: appear 1s; }
.mark::before { content: ""; position: absolute; left: 0; top: 0; width: 6px; height: 6px; translate: -50% -50%; border: 1px solid; border-radius: 50%; }
.mark-turn { padding: 7px 0 0 7px; font-size: 0.9rem; color: white; }
.mark-turn::before { width: 13px; height: 13px; border-width: 2px; }
.mark-start { padding: 0; translate: 0 0; color: white; text-indent: 9px; line-height: 0; }
.mark-start::before { width: 9px; height: 9px; rotate: 45deg; border-width: 2px; border-radius: 0; box-shadow: 0 0 3px black; }
@keyframes appear { from { opacity: 0; } }

.panel { grid-area: panel; display: flex; flex-direction: column; gap: 1.1rem; padding: 1.4rem 1.25rem 1rem 1.5rem; overflow-y: auto; }
.panel h1 { margin: 0; font-size: 1.8rem; font-weight: 400; line-height: 1.1; color: #f3ead6; }
.panel h2 { font: 600 0.7rem var(--font-sans); letter-spacing: 0.12em; text-transform: uppercase; color: var(--muted-foreground); }
.panel > * > p { margin: 0; font-size: 0.85rem; line-height: 1.4; }
.panel section, .panel header { display: grid; gap: 0.5rem; margin: 0; }
.panel .segmented { display: flex; width: 100%; }
.panel .segmented button { flex: auto; padding-inline: 0.5rem; }

.panel > footer { margin: auto -0.5rem 0; --gap: 0.25rem; }

/* Its height is fixed, so that the slider doesn't move as the words below it change. */
.speck-card { grid-area: card; height: min(18rem, 100dvh - 7rem); display: grid; gap: 0.4rem; align-content: start; margin: 0; padding: 0.5rem 1.25rem 0.75rem 1.5rem; overflow-y: auto; border-top: 1px solid var(--border); background: var(--card); font-size: 0.85rem; line-height: 1.35; }
.speck-card header { display: flex; align-items: center; gap: 0.6rem; margin: 0; }
.speck-card h2 { flex: auto; margin: 0; font-size: 1.25rem; font-weight: 400; color: #f3ead6; }
.replay { display: grid; grid-template-columns: auto auto minmax(0, 1fr); gap: 0.3rem 0.4rem; align-items: center; }
.replay [aria-pressed=true] { background: var(--foreground); color: var(--night); }
.replay select { justify-self: end; width: auto; }
.replay input, .replay p { grid-column: 1 / -1; margin: 0; }
.replay p { font-variant-numeric: tabular-nums; }
.speck-card dl { display: grid; grid-template-columns: auto 1fr; gap: 0.15rem 0.75rem; margin: 0; font-size: inherit; }
.speck-card dt { color: var(--muted-foreground); }
.speck-card dd { margin: 0; }

dialog .moon { display: grid; gap: 0.15rem; width: 100%; margin-inline: 0; padding: 0.7rem 0.9rem; border: 1px solid var(--border); border-radius: var(--radius); justify-content: start; text-align: start; }
dialog .moon:hover { background: var(--muted); }

.shares { display: flex; height: 4px; border-radius: 2px; overflow: hidden; background: var(--muted); }
.shares span, .swatch { background: currentColor; }
.swatch { width: 0.55rem; height: 0.55rem; border-radius: 50%; box-shadow: 0 0 0.5rem currentColor; }
.legend { list-style: none; margin: 0 -0.5rem; padding: 0; }
.legend li { margin: 0; border-radius: var(--radius); }
.legend li:hover, .legend .lit { background: var(--muted); }
.legend .plain { display: flex; align-items: center; gap: 0.7rem; width: 100%; padding: 0.3rem 0.5rem; }
.legend p { margin: 0; padding: 0 0.5rem 0.5rem 1.75rem; font-size: 0.82rem; }
.legend .count { margin-left: auto; font-variant-numeric: tabular-nums; }

/* The sky goes above the panel in an upright window, or if beside it the sky would be narrower than 60% of the height. */
@media (max-aspect-ratio: 1), (width < calc(21.5rem + 60vh)) {
  main { grid-template: "sky" min(108vw, 62dvh) "card" auto "panel" minmax(4.5rem, 1fr) / minmax(0, 1fr); }
  .speck-card { height: auto; padding-inline: 1rem; border-bottom: 1px solid var(--border); }
  .panel { padding: 0.75rem 1rem; }
  .panel h1 { font-size: 1.4rem; }
  main:has(.speck-card) .panel header > :is(h1, p) { display: none; }
}

/* A low window has too little room below the sky for the card and the panel to scroll in, so the whole page does. */
@media (aspect-ratio > 1) and (width < calc(21.5rem + 60vh)) and (height < 30rem) {
  main { grid-template-rows: 62dvh auto auto; height: auto; }
}

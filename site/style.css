@import "stet/look";

@palette { color: #4cc3ff; gray: cool }

:root { --font-size: 14px; --radius: 8px; --night: #060c19; }

body { margin: 0; background: var(--night); }

/* The tank takes all the room that the column of readings leaves. */
.room {
  display: grid;
  grid-template: "header aside" auto "main aside" minmax(0, 1fr) / minmax(0, 1fr) 20rem;
  height: 100dvh;
  color: var(--foreground);
  background: var(--night);
  --secondary: #17243a;
  --muted: #111c2f;
  --accent: #20334f;
  --background: var(--night);
}

.room > header { grid-area: header; display: flex; flex-wrap: wrap; align-items: center; gap: 0.5rem 0.75rem; padding: 0.75rem 1.25rem 0.25rem; }
.room > main { grid-area: main; display: flex; flex-direction: column; align-items: center; padding: 0; }
.room > aside { grid-area: aside; display: flex; flex-direction: column; gap: 0.65rem; padding: 0.75rem 1.25rem; overflow-y: auto; background: #0a1322; border-left: 1px solid #17233a; }

hgroup { flex: 1 1 16rem; margin: 0; }
.legend { margin: 0; font-size: 0.9rem; }
h1 { margin: 0; font: italic 500 1.6rem/1.2 Georgia, "Times New Roman", serif; letter-spacing: 0; }

.scale { flex: none; width: 200px; height: 42px; }
.scale line { stroke: var(--foreground); stroke-width: 1.5; }
.scale text { fill: var(--muted-foreground); font-size: 11px; }
.scale .mark { fill: var(--foreground); font-size: 12px; }

.glass { position: relative; flex: 1; align-self: stretch; }
.glass canvas { position: absolute; inset: 0; width: 100%; height: 100%; touch-action: none; cursor: crosshair; }
.glass canvas:focus-visible { outline-offset: -2px; }
.glass .keys { display: none; position: absolute; inset: auto 0 0.25rem; margin: 0; text-align: center; pointer-events: none; }
.glass canvas:focus-visible + .keys { display: block; }
.glass .alert { position: absolute; inset: 40% 2rem auto; }

.tools { display: flex; flex-wrap: wrap; justify-content: center; gap: 0.25rem; }
.tools button { flex-direction: column; gap: 0.2rem; width: 4.4rem; height: auto; padding: 0.5rem 0; font-size: 0.8rem; }
.tools button svg { width: 1.3rem; height: 1.3rem; }
.tools button[aria-pressed="true"] { color: #bfe9ff; background: #12304a; }
.hint { margin: 0.35rem 1rem 0.7rem; text-align: center; }

/* draw/stage.stet has the same five colors. */
.form-food { --form: #ffd77c; }
.form-ammonia { --form: #ff5955; }
.form-nitrite { --form: #c565ff; }
.form-nitrate { --form: #30bfff; }
.form-leaf { --form: #89f06f; }

h2 { margin: 0 0 0.2rem; font-size: 0.75rem; font-weight: 600; letter-spacing: 0.08em; text-transform: uppercase; color: var(--muted-foreground); }
h2 span { float: right; font-weight: 400; }

.count, .bacteria { display: block; margin: 0; }
.count div, .bacteria div { display: flex; align-items: center; gap: 0.5rem; line-height: 1.4; }
.count dt, .bacteria dt { flex: none; min-width: 4.6rem; margin: 0; color: var(--form, inherit); font: inherit; }
.count dd, .bacteria dd { order: 1; min-width: 3rem; margin: 0 0 0 auto; text-align: right; font-variant-numeric: tabular-nums; }
.count [class^="form-"]::after, .bacteria div::after { content: ""; flex: 1; height: 0.4rem; border-radius: 1rem; background: linear-gradient(to right, var(--form) var(--share), #ffffff10 0); }
.count .total { margin-top: 0.2rem; padding-top: 0.2rem; border-top: 1px solid #24334e; font-weight: 600; }

/* The bacteria's lens has the same two colors. */
.kind-ammonia_eaters { --form: #ff5955; }
.kind-nitrite_eaters { --form: #4df0dc; }
.bacteria dt { min-width: 6.9rem; }
.bacteria dd { min-width: 6.3rem; white-space: nowrap; }

.fishes { display: grid; grid-template-columns: 1fr 1fr; gap: 0.2rem 0.5rem; align-items: center; }
.fishes h2 { margin: 0; }
.fishes dl { grid-column: 1 / -1; display: flex; justify-content: space-between; gap: 0; margin: 0; }
.fishes dl div { display: flex; gap: 0.35rem; }
.fishes dt { margin: 0; color: var(--muted-foreground); font: inherit; }
.fishes dd { min-width: 2ch; margin: 0; font-weight: 600; font-variant-numeric: tabular-nums; }
.fishes .worrying > * { color: #ffb454; }

figure { margin: 0; }
figure svg { display: block; width: 100%; border-radius: 6px; background: var(--night); }
figure polygon { fill: var(--form); opacity: 0.14; }
figure polyline { fill: none; stroke: var(--form); stroke-width: 1.6; stroke-linejoin: round; }
figure text { fill: var(--muted-foreground); font-size: 9px; }
figcaption { margin-top: 0.2rem; font-size: 0.8rem; white-space: nowrap; }

/* The story has room for seven lines or more, and then scrolls by itself. If it set the panel's
   length, it would bring a scroll bar, or pull a scrolled page down as it began again. */
.ringed { flex: 1 0 auto; display: flex; flex-direction: column; }
.story-box { flex: auto; height: 9.85em; line-height: 1.4; margin-inline: -0.5rem; padding-inline: 0.5rem; overflow-y: auto; }
.story { margin: 0; padding: 0; list-style: none; }
.story li { display: flex; align-items: center; gap: 0.5rem; margin: 0; }
.story li::before { content: ""; width: 0.55rem; height: 0.55rem; border-radius: 50%; background: var(--form, #667); box-shadow: 0 0 0.5rem var(--form); }
.story time { margin-left: auto; font-variant-numeric: tabular-nums; }

.advice-box { display: grid; }
.advice-box p { grid-area: 1 / 1; margin: 0; }
.advice-box [data-unseen] { visibility: hidden; }
.advice-box [data-unseen]::before { content: attr(data-unseen); }

.chores { display: grid; grid-template-columns: 1fr 1fr; gap: 0.5rem; }
.chores .three { grid-column: 1 / -1; display: flex; flex-wrap: wrap; gap: inherit; }
.chores .three button { flex: auto; padding-inline: 0.3rem; }

/* On a narrow or short screen the readings go under the tank, and the page scrolls. A finger on the
   tank can't scroll it, so the tank never fills the screen. */
@media (max-width: 820px), (max-height: 500px) {
  .room { display: block; height: auto; }
  .room > aside { border-left: none; }
  .scale { order: 1; }
  .glass { flex: none; width: 100%; max-height: 75vh; aspect-ratio: 67 / 45; }
  figure svg { max-height: 75vh; }
}

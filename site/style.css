@import "stet/look";

@palette { color: #4cc3ff; gray: cool }

:root { --font-size: 14px; --radius: 8px; --night: #060c19; }

body { margin: 0; background: var(--night); }

/* The tank takes all the room that the column of readings leaves. */
.room {
  display: grid;
  grid-template: "header aside" auto "main aside" minmax(0, 1fr) / minmax(0, 1fr) 20rem;
  height: 100dvh;
  color: var(--foreground);
  background: var(--night);
  --secondary: #17243a;
  --muted: #111c2f;
}

.room > header { grid-area: header; display: flex; flex-wrap: wrap; align-items: center; gap: 0.5rem 0.75rem; padding: 0.75rem 1.25rem 0.25rem; }
.room > main { grid-area: main; display: flex; flex-direction: column; align-items: center; padding: 0; }
.room > aside { grid-area: aside; display: flex; flex-direction: column; gap: 1.1rem; padding: 1rem 1.25rem; overflow-y: auto; background: #0a1322; border-left: 1px solid #17233a; }

h1 { margin: 0 auto 0 0; font: italic 500 1.6rem/1.2 Georgia, "Times New Roman", serif; letter-spacing: 0; }

.glass { position: relative; flex: 1; align-self: stretch; }
.glass canvas { position: absolute; inset: 0; width: 100%; height: 100%; touch-action: none; cursor: crosshair; }
.glass .alert { position: absolute; inset: 40% 2rem auto; }

.tools { display: flex; flex-wrap: wrap; justify-content: center; gap: 0.25rem; }
.tools button { flex-direction: column; gap: 0.2rem; width: 4.4rem; height: auto; padding: 0.5rem 0; font-size: 0.8rem; }
.tools button svg { width: 1.3rem; height: 1.3rem; }
.tools button[aria-pressed="true"] { color: #bfe9ff; background: #12304a; }
.hint { margin: 0.35rem 1rem 0.7rem; text-align: center; }

.chores { display: grid; grid-template-columns: 1fr 1fr; gap: 0.5rem; }

/* On a narrow screen the readings go under the tank, and the page scrolls. */
@media (max-width: 820px) {
  .room { display: block; height: auto; }
  .room > aside { border-left: none; }
  .glass { flex: none; aspect-ratio: 67 / 45; }
}

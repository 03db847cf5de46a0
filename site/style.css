@import "stet/look";

@palette { color: #e0a94e; gray: warm }

:root {
  --font-heading: "Iowan Old Style", "Palatino Linotype", Palatino, Georgia, serif;
  --peat: #1c1712;
  --rule: #3a3027;
  --cream: #f1e6d0;
  --faded: #b5a58c;
  --timber: #f0b84f;
  --alarm: #f08a68;
}

/* The frame, in the wide layout. All four layouts are listed further down. */
.dig {
  display: grid;
  grid-template: "field header" auto "field aside" 1fr "bar aside" auto / minmax(0, 1fr) 21rem;
  height: 100dvh;
  background: var(--peat);
  color: var(--cream);
}

.dig > header { grid-area: header; padding: 1.25rem 1.25rem 0; }
.dig > aside {
  grid-area: aside;
  display: flex;
  flex-direction: column;
  gap: 1.1rem;
  padding: 1.1rem 1.25rem;
  overflow-y: auto;
  contain: size;
}
.dig > header, .dig > aside { border-left: 1px solid var(--rule); }

h1 { margin: 0; font: 500 1.65rem/1.15 var(--font-heading); }
aside h2 {
  margin-bottom: 0.5rem;
  font: 600 0.72rem var(--font-sans);
  letter-spacing: 0.1em;
  text-transform: uppercase;
  color: var(--faded);
}
.place { margin-top: 0.2rem; font: italic 1.05rem var(--font-heading); color: var(--timber); }

.field { grid-area: field; position: relative; min-height: 0; }
#bog {
  position: absolute;
  width: 100%;
  height: 100%;
  cursor: crosshair;
  touch-action: none;
  outline-offset: -2px;
}

/* Its height is fixed, so that a long message never moves the bog under the pointer. */
.bar {
  grid-area: bar;
  display: flex;
  align-items: center;
  gap: 1rem;
  height: 5.25rem;
  padding: 0 1.25rem;
}
.message {
  flex: 1;
  margin: 0;
  max-height: 100%;
  overflow-y: auto;
  font: 1.1rem/1.3 var(--font-heading);
}

.tally {
  display: grid;
  grid-auto-flow: column;
  grid-auto-columns: 1fr;
  gap: 0;
  margin-top: 1rem;
  padding: 0.6rem 0;
  border-block: 1px solid var(--rule);
}
.tally div { display: flex; flex-direction: column-reverse; align-items: center; }
.tally dt { font-size: 0.8rem; color: var(--faded); }
.tally dd { font: 500 2rem/1.1 var(--font-heading); font-variant-numeric: lining-nums; }
.tally .over { color: var(--alarm); }
.tally .in-hand { border-right: 1px solid var(--rule); white-space: nowrap; }

.strip { display: grid; gap: 0.3rem 0.5rem; margin-top: 0.6rem; font-size: 0.75rem; color: var(--faded); }
.strip p { margin: 0; white-space: nowrap; }
.strip ol { display: flex; gap: 0.25rem; margin: 0; padding: 0; list-style: none; }
.strip li {
  display: flex;
  flex: auto;
  align-items: center;
  justify-content: center;
  gap: 0.1rem;
  margin: 0;
  border: 1px solid var(--rule);
  border-radius: 1rem;
  text-transform: capitalize;
}
.strip .crossed { background: var(--rule); color: var(--cream); }
.strip [aria-current] { border-color: var(--timber); color: var(--timber); }

.lore ul {
  display: grid;
  gap: 0.5rem;
  padding: 0;
  list-style: none;
  font-size: 0.86rem;
  line-height: 1.4;
  color: var(--faded);
}
.lore li { margin: 0; }
.lore b { color: var(--cream); }
.lore label { margin-top: 0.75rem; font-size: 0.86rem; }

.tools { display: flex; align-items: center; gap: 0.5rem; }
.tools button { min-height: 2.5rem; }
.tools .icon { width: 2.5rem; }
.tools [aria-pressed="true"] { background: var(--rule); color: var(--timber); }

.stars { display: grid; gap: 0.3rem; padding: 0; list-style: none; color: var(--faded); }
.stars li { display: flex; align-items: center; gap: 0.6rem; margin: 0; }
.stars .earned { color: var(--cream); }
.stars .earned svg { color: var(--timber); fill: currentColor; }

.find { display: grid; grid-template-columns: 4.5rem 1fr; align-items: center; gap: 0 0.75rem; }
.find h2 { grid-column: 1 / -1; }
.find p { font-size: 0.86rem; line-height: 1.4; color: var(--faded); }
.find b { display: block; font: 1.15rem/1.4 var(--font-heading); color: var(--cream); }

.legs :is(th, td) { padding: 0.3rem 0.25rem; }
.legs :is(thead, tr, th, td) { background: var(--peat); }
.legs small { display: block; color: var(--faded); }
.legs p { margin-top: 0.6rem; font-size: 0.86rem; }
.legs b { display: block; font: 1.15rem/1.4 var(--font-heading); color: var(--timber); }

.profile svg { display: block; width: 100%; max-width: 26rem; }
.profile text { font-size: 10px; fill: var(--faded); }
.profile line { stroke: #4a3a2b; stroke-dasharray: 2 4; }
.profile polyline { fill: none; stroke: #b98538; stroke-width: 3; stroke-linejoin: round; }
.profile .peat { fill: #2d2117; }
.profile .moss { fill: #66722f; }
.profile .walker { fill: #e4613c; }
.profile .timber { fill: var(--timber); }
.profile .unsure { fill: none; stroke: var(--cream); stroke-width: 1.5; }
.profile .stump { fill: #8b8580; }

.corner { position: absolute; top: 0.6rem; left: 0.6rem; display: flex; gap: 0.4rem; }
.corner button { border-color: transparent; background: rgb(28 23 18 / 0.72); color: var(--cream); }
.corner button:hover { background: var(--peat); }

dialog {
  width: min(40rem, 100vw - 1.5rem);
  max-width: none;
  background: var(--peat);
  color: var(--cream);
}
dialog > header { display: flex; align-items: center; justify-content: space-between; }
dialog h2 { font: 500 1.5rem var(--font-heading); }

.sites { display: grid; grid-template-columns: repeat(auto-fit, minmax(14rem, 1fr)); gap: 0.6rem; }
.sites button, .expeditions > button {
  display: grid;
  grid-template-columns: 1fr auto;
  align-content: start;
  align-items: center;
  gap: 0.25rem;
  padding: 0.8rem 1rem;
  border: 1px solid var(--rule);
  border-radius: var(--radius);
  background: #272018;
  text-align: start;
  white-space: normal;
}
.sites button:hover, .expeditions > button:hover { border-color: var(--timber); }
.sites b, .expeditions b { font: 1.2rem var(--font-heading); }
.sites small, .expeditions small { grid-column: 1 / -1; color: var(--faded); }

.expeditions { display: grid; grid-template-columns: minmax(0, 1fr); gap: 0.6rem; }
.best { margin: 0; color: var(--timber); }

.rating { display: inline-flex; gap: 2px; color: #75664f; }
.rating .earned { color: var(--timber); fill: currentColor; }

.help ol { display: grid; gap: 0.5rem; padding-left: 1.25rem; }
.help b { color: var(--timber); }

.nudge {
  position: absolute;
  inset: 21% 0.5rem auto;
  width: fit-content;
  margin: 0 auto;
  padding: 0.35rem 0.9rem;
  border-radius: 1rem;
  background: var(--cream);
  color: var(--peat);
  font-size: clamp(0.8rem, 2vw, 1rem);
  pointer-events: none;
}

/* There are four layouts. Each builds on the one before, so their queries are nested.

   Layout     Window                               The bar           The notebook
   wide       80rem wide or more                   under the bog     on the right
   narrow     less than that                       under both        on the right
   upright    narrow, and a phone's size or short  under the bog     below the first screen
   sideways   narrow, short and landscape          beside the bog    below the first screen

   A phone's size is up to 56rem wide, and short is up to 30rem high. src/layouts.tests measures
   them all. */

/* Narrow. The bar needs the whole width to have room for the longest message. */
@media (width < 80rem) {
  .dig { grid-template-areas: "field header" "field aside" "bar bar"; }
  .dig > aside { border-bottom: 1px solid var(--rule); }
  .message { font-size: 1rem; }

  /* Upright. The bog and its buttons fill the first screen. */
  @media (max-width: 56rem), (max-height: 30rem) {
    .dig {
      --header: 3.75rem;
      --least-field: 16rem;

      /* The bar's buttons and padding take 3.75rem, and each line of a message 1.3rem. So these
         have room for three lines and for six. */
      --least-bar: 8rem;
      --most-bar: 12rem;

      /* The narrower the window, the more lines a message takes. This comes to the most bar at
         about 360px wide, and to the least at about 660px. */
      --wanted-bar: calc(17rem - 22vw);
      --room-for-bar: calc(100svh - var(--header) - var(--least-field));
      --bar: clamp(var(--least-bar), min(var(--wanted-bar), var(--room-for-bar)), var(--most-bar));

      /* The bog gets the rest of the screen, up to a quarter more than its width. */
      --field: max(var(--least-field), min(100svh - var(--header) - var(--bar), 125vw));

      grid-template: "header" var(--header) "field" var(--field) "bar" var(--bar) "aside" 1fr / minmax(0, 1fr);
      height: auto;
      min-height: 100svh;
    }
    .dig.expedition { --header: 5.5rem; }

    .dig > header {
      display: grid;
      grid-template-columns: 1fr auto;
      align-content: center;
      padding: 0 0.75rem;
      border: 0;
    }
    .dig > aside { contain: none; border: 0; border-top: 1px solid var(--rule); }
    h1 { font-size: min(1.15rem, 4.7vw); }
    .place { margin: 0; font-size: 0.9rem; }
    .tally { grid-area: 1 / 2 / 3; gap: 0.4rem; margin: 0; padding: 0; border: 0; }
    .tally dd { font-size: 1.4rem; }
    .tally dt { font-size: 0.7rem; }
    .expedition h1 { font-size: min(1.15rem, 4.2vw); }
    .expedition .place { font-size: min(0.9rem, 3.8vw); }
    .expedition .tally { grid-auto-columns: auto; }
    .tally .in-hand { padding-right: 0.4rem; }
    .strip { grid-column: 1 / -1; grid-template-columns: auto 1fr; align-items: center; margin-top: 0.4rem; font-size: 0.7rem; }
    .bar {
      flex-direction: column;
      align-items: stretch;
      gap: 0.25rem;
      height: auto;
      padding: 0.5rem 0.75rem;
    }
    .tools .primary { flex: 1 1 auto; padding-block: 0; line-height: 1.1; white-space: normal; }
    dialog { padding: 1rem; }

    /* The lists in Bogs are squeezed. In the narrowest windows, their five columns fit only if
       names wrap, and only the sorted column has its arrow. */
    .atlas :is(th, td) { padding-inline: 0.3rem; }
    @media (max-width: 34rem) {
      .atlas :is(th, td) { padding-inline: 0.2rem; font-size: 0.8rem; }
      .atlas td:first-child { white-space: normal; }
      .atlas :is(th, td):last-child { width: 2rem; padding-inline: 0; }
      .atlas th:not([aria-sort$="ending"]) svg { display: none; }
    }

    /* Sideways. There's no height to spare, so the bar goes beside the bog. A query can't use a
       variable, so keep this height the same as the one above. */
    @media (max-height: 30rem) and (orientation: landscape) {
      .dig {
        --header: 7rem;
        grid-template: "field header" var(--header) "field bar" calc(100svh - var(--header)) "aside aside" auto / minmax(0, 1fr) clamp(15rem, 100vw - 26rem, 21rem);
      }
      .dig.expedition { --header: 8.75rem; }
      .strip { grid-template-columns: 1fr; gap: 0; }
      .dig > header { grid-template-columns: 1fr; }
      .tally { grid-area: auto; margin-top: 0.5rem; }
      .tools { flex-wrap: wrap; }
    }
  }
}

@import "stet/look";

@palette { color: #a8434f; gray: warm }

:root {
  --ink: #43291f;
  --paper: #fdf6e7;
  --card-edge: #e3d0ad;
  --berry: #a8434f;
  --leaf: #3d7349;
  --brass: #f0c05a;
  --radius: 10px;
  --caption-height: 0px;
  --font-heading: "Iowan Old Style", "Palatino Linotype", Palatino, Georgia, serif;
}

body {
  background: var(--paper);
  color: var(--ink);
}

h1, h2, p, small { margin: 0 }
h2 { font-family: var(--font-heading) }

button:where(:not(.primary, .danger, .ghost)) {
  border: 1px solid var(--card-edge);
  background: #fffdf7;
  color: var(--ink);
}

button:where(:not(.primary, .danger, :disabled):hover) { border-color: var(--berry) }

/* The frame of the page. */

/* The last column is notebook_width in picture/frame.stet. */
.workshop {
  display: grid;
  grid-template: "stage masthead" auto "stage notebook" minmax(min-content, 1fr) "tray notebook" auto / minmax(0, 1fr) 21rem;
  min-height: 100dvh;
  background: var(--paper);
  color: var(--ink);
}

.masthead {
  grid-area: masthead;
  padding: 1.1rem 1.25rem 0;
}

.masthead h1 {
  color: var(--berry);
  font-size: 1.5rem;
  font-style: italic;
  line-height: 1.1;
}

.masthead-buttons {
  display: flex;
  gap: 0.4rem;
  margin-top: 0.7rem;
}

.masthead-buttons > button { flex: 1 }

dialog {
  background: var(--paper);
  color: var(--ink);
}

dialog:has(.handbook) {
  width: 42rem;
  max-width: calc(100% - 2rem);
}

.handbook {
  display: grid;
  gap: 0.7rem;
}

.handbook .shortcuts {
  display: grid;
  grid-template-columns: 1fr 1fr;
  column-gap: 1.5rem;
  margin: 0;
}

/* A banner has a row of its own, under the camera's shot. Only the scenery runs on behind it.
   picture/frame.stet works out the picture's height. */
.stage {
  grid-area: stage;
  position: relative;
  display: grid;
  grid-template:
    "caption" minmax(var(--caption-height), auto)
    "picture" minmax(calc(var(--picture-height) - var(--caption-height)), 1fr)
    "banner" auto / minmax(0, 1fr);
  overflow: clip;
  border-right: 2px solid var(--card-edge);
}

.picture {
  grid-area: picture;
  width: 100%;
  height: 100%;
  overflow: visible;
  contain: size;
  user-select: none;
}

.banner {
  grid-area: banner;
  position: relative;
  display: flex;
  align-items: center;
  justify-content: space-between;
  gap: 1rem;
  width: min(42rem, 100% - 1.5rem);
  margin: auto auto 0.75rem;
  padding: 0.6rem 0.7rem 0.6rem 1.1rem;
  border: 2px solid var(--brass);
  border-radius: 14px;
  background: var(--paper);
  box-shadow: 0 4px 16px #0004;
}

.banner p { font: italic 1.15rem/1.2 var(--font-heading) }
.banner button { flex: none }

/* This is caption in picture/frame.stet. */
.small-house,
.scrolling { --caption-height: 2.75rem }

/* Where the page scrolls, every row is kept open, so that the tray doesn't move under a finger. */
.scrolling { grid-template-rows: min-content min-content auto }

.scrolling .stage {
  grid-template-rows: minmax(var(--caption-height), auto) var(--picture-height) minmax(3.75rem, auto);
}

:where(.scrolling) .banner {
  width: min(42rem, 100% - 0.8rem);
  margin-bottom: 0.4rem;
  padding: 0.3rem 0.4rem 0.3rem 0.7rem;
}

.scrolling .banner p { font-size: 0.95rem }

/* This is stacked_width in screen.stet and picture/frame.stet. */
@media (max-width: 56rem) {
  .workshop {
    grid-template: "masthead" auto "stage" auto "tray" auto "notebook" 1fr / minmax(0, 1fr);
  }

  .masthead { padding: 0.75rem }
  .stage { border-right: none }
}

/* What all the drawings share. */

.inked {
  stroke: var(--ink);
  stroke-width: 1.2;
  stroke-linecap: round;
  stroke-linejoin: round;
}

.picture text {
  stroke: none;
  text-anchor: middle;
}

.signwriting {
  fill: #f6ecd6;
  font: 700 13px var(--font-heading);
  letter-spacing: 0.16em;
  text-transform: uppercase;
}

.wallpaper-bathroom { fill: url(#bathroom-paper) }
.wallpaper-kitchen { fill: url(#kitchen-paper) }
.wallpaper-parlor { fill: url(#parlor-paper) }
.wallpaper-bedroom { fill: url(#bedroom-paper) }

.hotspot { cursor: pointer }
.hotspot:focus:not(:focus-visible) { outline: none }

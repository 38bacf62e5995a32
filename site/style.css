@import "stet/look";

@palette { color: #3d7036; gray: warm }

:root {
  --radius: 10px;
  --font-size: 15px;
  --font-heading: "Iowan Old Style", "Palatino Linotype", Palatino, Charter, Georgia, serif;
  --background: light-dark(#faf8f1, #161813);
  --card: light-dark(#fff, #1f221b);
  --leaf-wash: light-dark(#e6f0dc, #26361f);
  --sun-wash: light-dark(#fdf4d7, #373015);
}

h1 { font-size: 2rem }
h2 { font-family: var(--font-heading); font-size: 1.4rem }

section { border-top: 1px solid var(--border) }
.banner + .stats > div { border: 0 }

/* A picture and its words, which take the rest of the row. */
.beside { display: flex; align-items: center; gap: 1rem }
.beside > div { flex: 1; min-width: 0; overflow-wrap: anywhere }
.thumbnail { --picture-width: 2.6rem; gap: 0.75rem }
.eyebrow { color: var(--primary-text); font-size: 0.8rem; font-weight: 600; letter-spacing: 0.06em; text-transform: uppercase }
.slim { max-width: 30rem }
.halves { --column-width: 24rem; align-items: start; column-gap: 2.5rem }
.short-fields { --column-width: 7rem; --gap: 0.75rem }

/* The one thing on a screen that someone came to see. */
.banner {
  --picture-width: clamp(4.5rem, 16vw, 9.5rem);
  gap: clamp(1rem, 3vw, 2rem);
  padding: clamp(1rem, 3vw, 1.75rem);
  border-radius: 18px;
  background: var(--leaf-wash);
}

.banner.sunny { background: var(--sun-wash); box-shadow: inset 0 0 0 2px #e9b53a }
.banner.resting { background: var(--card); box-shadow: inset 0 0 0 2px var(--border) }
.banner > div { display: grid; gap: 0.35rem }
.banner > div > * { margin: 0 }
.banner .actions { margin-top: 0.6rem }
.banner h1 { font-size: clamp(1.6rem, 4vw, 2.6rem); line-height: 1.1 }
@media (width < 32rem) { .banner { flex-direction: column; align-items: stretch } }

.lead { font-size: 1.1rem; font-weight: 600 }
.roomy { width: 32rem }

.sign-in { width: 100%; max-width: 24rem; margin-inline: auto }
.sign-in button { width: 100% }
.signed-out { visibility: hidden }
.sign-in-again { width: 26rem; border: 0; background: none; box-shadow: none }
.sign-in-again[open] { display: grid; gap: 1rem }
.sign-in-again > .row { order: -1 }
.sign-in-again::backdrop { background: var(--background) }
fieldset[name=code] { display: contents }

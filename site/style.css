@import "stet/look";

/* The losers are the stars here, so they get the app's own color. Winners get gold. */
@palette { color: #7a3ec8; gray: warm }

:root {
  --radius: 12px;
  --font-size: 16px;
  --font-heading: ui-rounded, "SF Pro Rounded", "Nunito", "Trebuchet MS", var(--font-sans);
  --losing: var(--primary-text);
  --winning: var(--warning);
}

body { background: light-dark(#fdfaf5, var(--background)) }
h1 { font-size: 1.9rem; font-weight: 750 }
h1, h2, h3 { overflow-wrap: anywhere }
.shell > main { max-width: 72rem }
.hint { display: block; margin-top: .3rem; color: var(--muted-foreground) }
.person { display: inline-flex; align-items: center; gap: .5rem; color: inherit; font-weight: 600; text-decoration: none }

/* Signing in and finding a family */
.porch { display: grid; grid-template-columns: 1fr 1fr; min-height: 100dvh }
.porch > aside { display: grid; align-content: center; gap: 1.25rem; padding: clamp(1.5rem, 6vw, 6rem); font-size: 1.15rem; color: #f6efff; background: linear-gradient(150deg, #7a3ec8, #3d1a78) }
.porch > aside > svg { width: 4rem; height: 4rem; color: #ffd36b }
.porch-title { font: 800 clamp(1.6rem, 4.5vw, 3.6rem) / 1.05 var(--font-heading) }
.porch ol { display: grid; gap: .5rem; margin: 0; padding-inline-start: 1.4rem }
.porch li::marker { color: #ffd36b; font-weight: 700 }
.porch > main { place-self: center; width: 100%; max-width: 28rem; padding: 1.5rem }
.porch h1 { font-size: 1.5rem }
@media (max-width: 48rem) {
  .porch { grid-template: auto 1fr / 1fr }
  .porch > aside { gap: .5rem; font-size: 1rem }
  .porch > aside > :is(svg, ol) { display: none }
  .porch > main { align-self: start }
}

.signed-out { visibility: hidden }
.sign-in-again { width: 26rem; border: 0; background: none; box-shadow: none }
.sign-in-again[open] { display: grid; gap: 1rem }
.sign-in-again > .row { order: -1 }
.sign-in-again::backdrop { background: var(--background) }
fieldset[name=code] { display: contents }

/* Parts that several screens share */
.shell > main section { border-top: 0; padding-top: 0 }
.shell > main section.card { border: 1px solid var(--border); padding: 1.25rem }
.with-aside { display: grid; grid-template-columns: minmax(0, 1fr) 20rem; gap: 1.5rem; align-items: start }
@media (max-width: 60rem) { .with-aside { grid-template-columns: minmax(0, 1fr) } }
h2:has(> svg) { display: flex; align-items: center; gap: .5rem }
.family-code { font: 700 1.8rem ui-monospace, monospace; letter-spacing: .15em; color: var(--primary-text) }
.pair { display: grid; grid-template-columns: 1fr 1fr; gap: 1rem }
.list a, h1 a, h3 a { color: inherit; font-weight: 650; text-decoration: none }
:is(.list, h1, h3) a:hover { text-decoration: underline }
h1 a { font-weight: inherit }
.won { color: var(--winning) }
.lost { color: var(--losing) }
.chips { display: flex; flex-wrap: wrap; gap: .4rem }

/* Plays */
.play-form { max-width: 42rem }
.segmented > .pick-won[aria-pressed=true] { color: #4a3200; background: #ffd36b }
.segmented > .pick-lost[aria-pressed=true] { color: var(--primary-foreground); background: var(--primary) }
.plays > li { flex-wrap: wrap }
.seat-chip { display: inline-flex; align-items: center; gap: .35rem; padding: .2rem .65rem; border-radius: 1rem; font-size: .9rem; color: var(--foreground); background: var(--secondary) }
.seat-chip.won { color: var(--winning); background: var(--warning-soft); font-weight: 600 }

/* Marks */
.score-1 { --face: #f7a39a }
.score-2 { --face: #f9c48f }
.score-3 { --face: #e3dfd3 }
.score-4 { --face: #b9e3a0 }
.score-5 { --face: #74d6a5 }
.face { flex: none; width: 1.3em; height: 1.3em; border-radius: 50%; color: #33281f; background: var(--face); stroke-width: 1.6 }
.given { display: inline-flex; align-items: center; gap: .6rem }
.given .face { font-size: 1.6rem }
.ballot { display: flex; flex-wrap: wrap; align-items: center; justify-content: space-between; gap: 1rem 2rem; background: var(--selected) }
.ballot > hgroup { flex: 1 1 16rem; justify-items: start }
.ballot h2 { font-size: 1.3rem }
.faces { display: grid; grid-template-columns: repeat(5, minmax(0, 1fr)); gap: .35rem; flex: 0 1 30rem }
.faces > button { display: grid; justify-items: center; justify-content: center; gap: .3rem; height: auto; padding: .7rem 0; border: 2px solid transparent; border-radius: var(--radius); font-size: clamp(.72rem, 3vw, .9rem); background: var(--card) }
.faces > button .face { width: 2.5rem; height: 2.5rem; color: #33281f; transition: scale .15s }
.faces > button:is(:hover, [aria-pressed=true]) .face { scale: 1.15 }
.faces > button[aria-pressed=true] { color: var(--primary-foreground); background: var(--primary) }

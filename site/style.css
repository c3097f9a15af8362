@import "stet/look";

/* The losers are the stars here, so they get the app's own color. Winners get gold. */
@palette { color: #7a3ec8; gray: warm }

:root {
  --radius: 12px;
  --font-size: 16px;
  --font-heading: ui-rounded, "SF Pro Rounded", "Nunito", "Trebuchet MS", var(--font-sans);
  --losing: var(--primary-text);
  --winning: var(--warning);
}

body { background: light-dark(#fdfaf5, var(--background)) }
/* A name may be one long word, and nearly any text may have a name in it. */
body { overflow-wrap: anywhere }
.lineup > button, .person, [role=option] { white-space: normal }
.seat-chip > b, .bar b, .figure, .brand { overflow-wrap: normal }
@media (min-width: 48rem) {
  .shell > header { flex-wrap: wrap; row-gap: .25rem; height: auto; min-height: 3.25rem; padding-block: .1rem }
  .shell > header > .brand { flex: 100 1 9rem; max-width: max-content }
  .shell > header > .row { max-width: 100% }
}
h1 { font-size: 1.9rem; font-weight: 750 }
.shell > main { max-width: 72rem }
.hint { display: block; margin-top: .3rem; color: var(--muted-foreground) }
.person { display: inline-flex; align-items: center; gap: .5rem; color: inherit; font-weight: 600; text-decoration: none }

/* Signing in and finding a family */
.porch { display: grid; grid-template-columns: 1fr 1fr; min-height: 100dvh }
.porch > aside { display: grid; align-content: center; gap: 1.25rem; padding: clamp(1.5rem, 6vw, 6rem); font-size: 1.15rem; color: #f6efff; background: linear-gradient(150deg, #7a3ec8, #3d1a78) }
.porch > aside > svg { width: 4rem; height: 4rem; color: #ffd36b }
.porch > aside > p { margin: 0 }
.porch-title { font: 800 clamp(1.6rem, 4.5vw, 3.6rem) / 1.05 var(--font-heading) }
.porch ol { display: grid; gap: .5rem; margin: 0; padding-inline-start: 1.4rem }
.porch li::marker { color: #ffd36b; font-weight: 700 }
.porch > main { place-self: center; width: 100%; max-width: 28rem; padding: 1.5rem }
.lone { max-width: 28rem; margin: 2rem auto }
:is(.porch, .lone) .card button { width: 100% }
:is(.porch, .lone) h1 { font-size: 1.5rem }
@media (max-width: 48rem) {
  .porch { grid-template: auto 1fr / 1fr }
  .porch > aside { gap: .5rem; font-size: 1rem }
  .porch > aside > :is(svg, ol) { display: none }
  .porch > main { align-self: start }
}

.signed-out { visibility: hidden }
.sign-in-again { width: 26rem; border: 0; background: none; box-shadow: none }
.sign-in-again[open] { display: grid; gap: 1rem }
.sign-in-again > .row { order: -1 }
.sign-in-again::backdrop { background: var(--background) }
fieldset:is([name=code], [name=invitation]) { display: contents }

/* Parts that several screens share */
.shell > main section { border-top: 0; padding-top: 0 }
.shell > main section.card { border: 1px solid var(--border); padding: 1.25rem }
.with-aside { display: grid; grid-template-columns: minmax(0, 1fr) 20rem; gap: 1.5rem; align-items: start }
@media (max-width: 60rem) { .with-aside { grid-template-columns: minmax(0, 1fr) } }
h2:has(> svg) { display: flex; align-items: center; gap: .5rem }
.family-code { font: 700 1.8rem ui-monospace, monospace; letter-spacing: .15em; color: var(--primary-text) }
.pair { display: grid; grid-template-columns: repeat(auto-fit, minmax(10rem, 1fr)); gap: 1rem }
.list > li { flex-wrap: wrap; align-items: center; column-gap: .75rem }
.list > li > div { min-width: 4rem }
.alert { max-width: none }
.list small { white-space: normal }
.list a, h1 a, h3 a { color: inherit; font-weight: 650; text-decoration: none }
:is(.list, h1, h3) a:hover { text-decoration: underline }
h1 a { font-weight: inherit }
.won { color: var(--winning) }
.lost { color: var(--losing) }
.chips { display: flex; flex-wrap: wrap; gap: .4rem }

/* Plays */
.play-form { max-width: 42rem }
.play-form label > *, .play-form input { width: 100% }
.play-form > footer { margin-top: 0 }
.segmented > .pick-won[aria-pressed=true] { color: #4a3200; background: #ffd36b }
.segmented > .pick-lost[aria-pressed=true] { color: var(--primary-foreground); background: var(--primary) }
.plays > li > div { flex: 1 1 14rem }
.seat-chip { display: inline-flex; align-items: center; gap: .35rem; padding: .2rem .65rem; border-radius: 1rem; font-size: .9rem; color: var(--foreground); background: var(--muted) }
.seat-chip.won { color: var(--winning); background: var(--warning-soft); font-weight: 600 }

/* Marks */
.score-1 { --face: #f7a39a }
.score-2 { --face: #f9c48f }
.score-3 { --face: #e3dfd3 }
.score-4 { --face: #b9e3a0 }
.score-5 { --face: #74d6a5 }
.face { flex: none; width: 1.3em; height: 1.3em; border-radius: 50%; color: #33281f; background: var(--face); stroke-width: 1.6 }
.given { display: inline-flex; align-items: center; gap: .6rem }
.given .face { font-size: 1.6rem }
.ballot { display: flex; flex-wrap: wrap; align-items: center; justify-content: space-between; gap: 1rem 2rem; background: var(--selected) }
.ballot > hgroup { flex: 1 1 16rem; justify-items: start }
.ballot h2 { font-size: 1.3rem }
.faces { display: grid; grid-template-columns: repeat(5, minmax(0, 1fr)); gap: .35rem; flex: 0 1 30rem }
.faces > button { display: grid; justify-items: center; justify-content: center; gap: .3rem; height: auto; padding: .7rem 0; border: 2px solid transparent; border-radius: var(--radius); font-size: clamp(.72rem, 3vw, .9rem); background: var(--card) }
.faces > button .face { width: 2.5rem; height: 2.5rem; color: #33281f; transition: scale .15s }
.faces > button:is(:hover, [aria-pressed=true]) .face { scale: 1.15 }
.faces > button[aria-pressed=true] { color: var(--primary-foreground); background: var(--primary) }

/* Picture codes. A picture doesn't change when it's tapped, or those nearby could read the code. */
.pad { display: grid; gap: .9rem; width: 100%; max-width: 22rem; margin-inline: auto }
.dots { display: flex; justify-content: center; gap: .9rem; margin: 0 }
.dot { width: 1.2rem; height: 1.2rem; border: 2px solid var(--primary-text); border-radius: 50% }
.dot.filled { background: var(--primary-text) }
.pictures { display: grid; grid-template-columns: repeat(3, minmax(0, 1fr)); gap: .6rem }
.pictures > button { display: grid; place-items: center; place-content: stretch; height: auto; aspect-ratio: 1; padding: 0; border-radius: var(--radius); color: #33281f; background: var(--tile); opacity: 1; scale: 1; filter: none; touch-action: manipulation; -webkit-tap-highlight-color: transparent }
.pictures svg { width: 68%; height: 68%; color: inherit; fill: var(--paint); stroke-width: 1.3 }
.picture-1 { --tile: #ffe6c7; --paint: #f5a04a }
.picture-2 { --tile: #fff6c2; --paint: #ffd21f }
.picture-3 { --tile: #cdeeff; --paint: #4db8f0 }
.picture-4 { --tile: #e9f8c8; --paint: #a5d93b }
.picture-5 { --tile: #ffd9d4; --paint: #f0564a }
.picture-6 { --tile: #cdf0df; --paint: #27a468 }
.picture-7 { --tile: #e4dbff; --paint: #a287f5 }
.picture-8 { --tile: #ffdff0; --paint: #f770b5 }
.picture-9 { --tile: #ebe3d8; --paint: #c0946a }

/* A round */
.round { max-width: 28rem; margin-inline: auto; padding: 1.25rem 1rem }
.round h1 { font-size: 1.4rem }
.round .faces { flex: none }
.round > button:not(.player, .link) { height: 2.75rem }
.player { display: flex; align-items: center; gap: .75rem; width: 100%; height: auto; padding: 1rem; border: 1px solid var(--border); border-radius: var(--radius); font-size: 1.25rem; white-space: normal; background: var(--card) }
.player:disabled { opacity: 1; background: none }
.player > b { flex: 1; text-align: start }
.player > span { flex: none }
.wrong-code { display: flex; align-items: center; justify-content: center; gap: .5rem; min-height: 2rem; margin: 0 }
.wrong-code > svg { width: 2rem; height: 2rem }

/* Tonight */
.row.choices { justify-content: space-between; gap: .5rem 1rem }
/* On a phone, held either way, these make up for the row that the choice of period may take. */
@media (max-width: 48rem), (max-height: 30rem) {
  .shell > main:has(> .tonight) { padding-top: .75rem }
  .shell > main > .tonight { margin-bottom: 0 }
  .shell > main > .choices { margin-block: .6rem .75rem }
  .tonight hgroup { display: flex; flex: 1 1 20rem; flex-wrap: wrap; align-items: baseline; column-gap: .75rem }
  .tonight h1 { font-size: 1.4rem }
  .tonight p { font-size: .875rem }
  .tonight .wide-only { display: none }
  .tonight .narrow-only { display: inline }
  .choices .lineup > button { padding-block: .2rem; padding-inline-start: .25rem }
}
.lineup { gap: .6rem }
.lineup > button { max-width: 100%; height: auto; padding: .35rem .9rem .35rem .4rem; border: 1.5px solid var(--input); border-radius: 2rem; font-weight: 600 }
.lineup > button[aria-pressed=true] { border-color: var(--ring); color: var(--primary-text); background: var(--card) }
.lineup > button[aria-pressed=false] { border-style: dashed; color: var(--muted-foreground); background: none; filter: grayscale(1) }
.ranking { display: grid; gap: .75rem; margin: 0; padding: 0; list-style: none }
.ranking > li { display: grid; grid-template-columns: auto minmax(0, 1fr) auto; gap: .6rem 1rem; align-items: start; margin: 0; padding: 1rem 1.25rem }
.ranking h3 { font-size: 1.2rem }
.ranking .about > .row { --gap: .2rem .6rem }
.ranking .badge { max-width: 100%; height: auto; white-space: normal }
.place { display: grid; place-items: center; width: 2.4rem; height: 2.4rem; border-radius: .7rem; font: 750 1.15rem var(--font-heading); background: var(--secondary); rotate: -6deg }
.figure { display: grid; justify-items: end; color: var(--muted-foreground) }
.figure b { font: 750 1.7rem / 1.1 var(--font-heading); color: var(--losing) }
.voices { grid-column: 2 / -1; justify-content: space-between }
.seat-chip.unheard { color: var(--muted-foreground); background: none; outline: 1px dashed var(--input); outline-offset: -1px }
.ranking > .top-pick { padding-block: 1.4rem; border-color: var(--ring); background: linear-gradient(120deg, var(--selected), var(--card) 75%) }
.top-pick .place { color: var(--primary-foreground); background: var(--primary) }
.top-pick h3 { font-size: 1.55rem }
.top-pick .figure b { font-size: 2.2rem }
@media (max-width: 40rem) {
  .ranking > li { padding-inline: .8rem; column-gap: .5rem }
  .voices { grid-column: 1 / -1 }
  .voices > .chips { display: contents }
  .row.voices { justify-content: start; gap: .4rem }
  .voices > a { margin-inline-start: auto }
  .lineup > button > svg { display: none }
}
/* There's no room for a verdict beside the score, so the score goes below it. */
@media (max-width: 24rem) {
  .ranking .about, .ranking .figure { grid-column: 2 / -1 }
  .ranking .figure { display: flex; flex-wrap: wrap; align-items: baseline; column-gap: .6rem }
}

/* Losing and winning averages */
.bars { display: grid; grid-template-columns: max-content 1fr; gap: .15rem .6rem; align-items: center; margin: .3rem 0; font-size: .85rem }
.bars > * { margin: 0; padding: 0; border: 0; color: var(--muted-foreground) }
.bar { display: flex; flex: 1; align-items: center; gap: .6rem; min-width: 8rem }
.bar.lost { --bar: var(--chart-1) }
.bar.won { --bar: #e9b028 }
.bar b { width: 2.4em; text-align: end; font-variant-numeric: tabular-nums }
.records > li > div { flex: 1 1 10rem }
.records > li > .bars { flex: 2 1 16rem }
.stats { grid-template-columns: repeat(3, 1fr); gap: .75rem }
.stats > div { padding: clamp(.6rem, 2vw, 1.25rem); border: 1px solid var(--border); border-radius: var(--radius); background: var(--card) }
.stats dt { font-size: clamp(.8rem, 3.4vw, 1rem) }
.track { flex: 1; height: .55rem; border-radius: 1rem; background: var(--secondary) }
.fill { display: block; height: 100%; border-radius: inherit; background: var(--bar) }

@import "stet/look";

@palette { color: #1f63b5; gray: cool }

:root {
  --radius: 12px;
  --font-story: "Iowan Old Style", Charter, Georgia, serif;
  --font-heading: var(--font-story);
  --mountains: url(./mountains.svg) bottom / cover no-repeat;
  --sky: linear-gradient(#143d75, #3d8bd4);
}

/* A group's color, for everything inside the element that has the class. */
.bib-blue { --bib: #2670d9 }
.bib-red { --bib: #d43d3d }
.bib-green { --bib: #23894b }
.bib-orange { --bib: #d9660f }
.bib-purple { --bib: #8350d1 }
.bib-teal { --bib: #0d8a94 }
.bib-pink { --bib: #d13d8a }
.bib-yellow { --bib: #ab8300 }

.dot { display: inline-block; flex: none; width: .7em; height: .7em; border-radius: 50%; background: var(--bib) }
.flag { display: grid; place-items: center; flex: none; width: 2.25rem; height: 2.25rem; border-radius: 50%; background: var(--bib); color: white }

.pair { display: grid; grid-template-columns: 1fr 1fr; gap: 1rem }
.tight { --gap: .4rem }

/* Radio buttons or checkboxes, drawn as a row of pills. */
.choices { display: flex; flex-flow: row wrap; gap: .4rem; padding: 0; border: 0 }
.choices label { position: relative; display: inline-flex; align-items: center; gap: .4rem; margin: 0; padding: .35rem .75rem; border: 1px solid var(--border); border-radius: 2rem; font-weight: normal; cursor: pointer; text-transform: capitalize }
.choices input { position: absolute; inset: 0; width: 100%; height: 100%; margin: 0; opacity: 0; cursor: pointer }
.choices label:has(:checked) { border-color: var(--bib, var(--primary)); box-shadow: inset 0 0 0 1px var(--bib, var(--primary)); background: color-mix(in srgb, var(--bib, var(--primary)) 12%, transparent) }
.choices label:has(:focus-visible) { outline: 2px solid var(--ring); outline-offset: 2px }

/* Cards in a grid. A card's first link covers all of it. */
.tiles { display: grid; grid-template-columns: repeat(auto-fill, minmax(min(100%, 19rem), 1fr)); gap: 1rem; padding: 0; list-style: none }
.tile { position: relative; display: grid; align-content: start; gap: .9rem; margin: 0; border-top: 4px solid var(--bib, var(--primary)) }
.tile:hover { background: color-mix(in srgb, var(--bib, var(--primary)) 5%, var(--card)) }
.tile h2 a, .tile h3 a { color: inherit; text-decoration: none }
.tile h2 a::after, .tile h3 a::after { content: ""; position: absolute; inset: 0 }

.day-picker, .day-picker form { display: flex; flex-flow: row nowrap; gap: .4rem }

/* A group's account, beside its children. */
.account { display: grid; gap: 2rem; align-items: start }
@media (width > 56rem) { .account { grid-template-columns: minmax(0, 1fr) 20rem } }
.roll { display: grid; gap: .5rem }

.checklist { display: grid; justify-items: start }
.checklist:empty { display: none }
.checklist label { display: flex; align-items: center; gap: .6rem; width: 100%; padding-block: .55rem; border-bottom: 1px solid var(--border) }
.checklist .badge { margin-inline-start: auto }
.checklist .link { margin-top: .6rem }

/* The screens that a visitor can open. */
.scenery { display: grid; align-content: start; justify-items: center; gap: 2rem; min-height: 100dvh; padding: 10vh 1rem 2rem; background: url(./mountains.svg) bottom / max(100%, 60rem) auto no-repeat, var(--sky) }
.scenery > hgroup, .scenery > hgroup p { color: white; text-align: center }
.scenery > hgroup .brand { display: flex; align-items: center; justify-content: center; gap: .6rem; font: bold 2rem var(--font-story) }
.scenery > .stack { width: 100%; max-width: 25rem; padding: 1.75rem; border-radius: var(--radius); background: var(--card) }
.scenery .card { padding: 0; border: 0; box-shadow: none }

.signed-out { visibility: hidden }
.sign-in-again { width: 26rem; border: 0; background: none; box-shadow: none }
.sign-in-again[open] { display: grid; gap: 1rem }
.sign-in-again > .row { order: -1 }
.sign-in-again::backdrop { background: var(--background) }
fieldset[name=code] { display: contents }

@import "stet/look";

@palette { color: #1f63b5; gray: cool }

:root {
  --radius: 10px;
  --font-size: 15px;
  --font-story: "Iowan Old Style", Charter, Georgia, serif;
  --font-heading: var(--font-story);
  --sky: linear-gradient(#143d75, #2a70ba);
}

/* A group's color, for everything inside the element that has the class. */
.bib-blue { --bib: #2670d9 }
.bib-red { --bib: #d43d3d }
.bib-green { --bib: #23894b }
.bib-orange { --bib: #d9660f }
.bib-purple { --bib: #8350d1 }
.bib-teal { --bib: #0d8a94 }
.bib-pink { --bib: #d13d8a }
.bib-yellow { --bib: #ab8300 }

.dot { display: inline-block; flex: none; width: .7em; height: .7em; border-radius: 50%; background: var(--bib) }
.flag { display: grid; place-items: center; flex: none; width: 2.25rem; height: 2.25rem; border-radius: 50%; background: var(--bib); color: white }

.pair { display: grid; grid-template-columns: 1fr 1fr; gap: 1rem }
.tight { --gap: .4rem }

/* Radio buttons or checkboxes, drawn as a row of pills. */
.choices { display: flex; flex-flow: row wrap; gap: .4rem; padding: 0; border: 0 }
.choices label { position: relative; display: inline-flex; align-items: center; gap: .4rem; margin: 0; padding: .35rem .75rem; border: 1px solid var(--border); border-radius: 2rem; font-weight: normal; cursor: pointer; text-transform: capitalize }
.choices input { position: absolute; inset: 0; width: 100%; height: 100%; margin: 0; opacity: 0; cursor: pointer }
.choices label:has(:checked) { border-color: var(--bib, var(--primary)); box-shadow: inset 0 0 0 1px var(--bib, var(--primary)); background: color-mix(in srgb, var(--bib, var(--primary)) 12%, transparent) }
.choices label:has(:focus-visible) { outline: 2px solid var(--ring); outline-offset: 2px }

/* A screen's heading, against the sky. */
.hero { padding: 1.5rem 1.5rem 4.75rem; border-radius: calc(var(--radius) * 1.6); background: url(./mountains.svg) right bottom / 25rem 5rem repeat-x, var(--sky); align-items: start }
.hero h1, .hero hgroup p { color: white }
.hero h1 { font-size: clamp(1.6rem, 4vw, 2.2rem) }
.hero .badge, .hero .button, .hero button, .hero input { background-color: var(--card); color: var(--foreground) }

/* Cards in a grid. A card's first link covers all of it. */
.tiles { display: grid; grid-template-columns: repeat(auto-fill, minmax(min(100%, 19rem), 1fr)); gap: 1rem; padding: 0; list-style: none }
.tile { position: relative; display: flex; flex-direction: column; gap: .9rem; margin: 0 }
.tile:hover { border-color: var(--bib, var(--primary)) }
.tile > .row { flex-wrap: nowrap }
.tile > :last-child { margin-top: auto }
.mentions { font-size: .9rem }
.latest { margin: 0; padding: 0; border: 0; color: inherit }
.latest .prose { display: -webkit-box; -webkit-box-orient: vertical; -webkit-line-clamp: 3; overflow: hidden; padding: 0; font-size: 1rem }
.tile h2 a, .tile h3 a { color: inherit; text-decoration: none }
.tile h2 a::after, .tile h3 a::after { content: ""; position: absolute; inset: 0 }

.day-picker, .day-picker form { display: flex; flex-flow: row nowrap; gap: .4rem }

/* A group's account, beside its children. */
.account { display: grid; gap: 2rem; align-items: start }
@media (width > 56rem) { .account { grid-template-columns: minmax(0, 1fr) 20rem } }
.roll { display: grid; gap: .5rem }

.checklist { display: grid; justify-items: start }
.checklist:empty { display: none }
.checklist label { display: flex; align-items: center; gap: .6rem; width: 100%; padding-block: .55rem; border-bottom: 1px solid var(--border) }
.checklist .badge { margin-inline-start: auto }
.checklist .link { margin-top: .6rem }

/* Two answers side by side, each large enough for a thumb. */
.question legend { overflow-wrap: anywhere }
.question label { flex: 1; justify-content: center; min-height: 3rem; text-transform: none }

.moment-form { gap: .8rem; margin: 0; max-width: none }
.moment-form > * { margin-block: 0 }
.moment-form > footer { padding: 0; border: 0 }
.account .alert { max-width: none; padding: .5rem .75rem; font-size: .9rem }
.moment-form textarea { min-height: 4.5rem; font: 1.1rem/1.5 var(--font-story) }
.when input[type=time] { width: auto }
.when .choices { flex: 1 1 18rem }
.tag-button { border-radius: 2rem }
.tag-button.waiting::after { content: ""; width: .5rem; height: .5rem; border-radius: 50%; background: var(--warning) }
.preview { display: flex; gap: .5rem; color: var(--muted-foreground) }
.preview svg { flex: none; margin-top: .2em }

/* A day's moments down a line, each with its time and its picture. */
.timeline { padding: 0; list-style: none }
.timeline > li { position: relative; display: grid; grid-template-columns: 2.8rem 2.25rem minmax(0, 1fr); gap: .7rem; margin: 0; padding-bottom: 1.1rem }
.timeline > li:not(:last-child)::before { content: ""; position: absolute; inset-block: 1rem -1rem; inset-inline-start: calc(4.625rem - 1px); border-inline-start: 2px solid color-mix(in srgb, var(--bib) 30%, transparent) }
.timeline time { padding-top: .45rem; color: var(--muted-foreground); font-size: .875rem; font-variant-numeric: tabular-nums }
.marker { position: relative; display: grid; place-items: center; width: 2.25rem; height: 2.25rem; border-radius: 50%; background: color-mix(in srgb, var(--bib) 15%, var(--background)); color: color-mix(in srgb, var(--bib) 75%, var(--foreground)) }
.marker.kind-milestone { background: #f6c344; color: #5a3d00 }
.news .marker { width: .75rem; height: .75rem; margin: .7rem auto 0; background: var(--bib) }
.news p { padding-top: .4rem; color: var(--muted-foreground) }
.prose { padding-top: .25rem; font: 1.125rem/1.55 var(--font-story); white-space: pre-line; overflow-wrap: anywhere }
.prose mark { padding-inline: .2em; border-radius: .3em; background: color-mix(in srgb, var(--bib, var(--primary)) 16%, transparent); color: inherit; font-weight: 600 }
.not-shared { display: flex; align-items: center; gap: .35rem; color: var(--muted-foreground) }
.not-shared svg { flex: none }

/* The review of a day. */
.waiting-days { display: flex }
.releases { --gap: .5rem; margin-top: 1.5rem }
.releases h2 { flex: 1 0 14rem }
@media (width < 24rem) { .releases > .row svg { display: none } }
.releases ul { display: grid; grid-template-columns: repeat(auto-fill, minmax(min(100%, 21rem), 1fr)); column-gap: 2rem; padding: 0; list-style: none }
.releases li { display: flex; align-items: center; gap: .25rem; margin: 0; border-bottom: 1px solid var(--border) }
.releases li > :is(button, a), .releases input { flex: none }
.releases label { display: flex; flex: 1; align-items: center; gap: .75rem; min-width: 0; cursor: pointer }
.releases .summary { display: flex; flex: 1; flex-wrap: wrap; align-items: center; gap: .1rem .5rem; min-width: 0; padding-block: .6rem; overflow-wrap: anywhere }
.releases small { width: 100% }
/* This stays under the thumb all the way down a long list, and clear of a phone's nav. */
.release-ticked { position: sticky; bottom: 5rem; align-self: center; min-height: 3rem; padding-inline: 1.5rem; box-shadow: 0 2px 12px rgb(0 0 0 / .3) }
.warnings-link { display: inline-flex; align-items: center; gap: .35rem; min-height: 2.75rem }
.warnings-link svg { color: var(--warning) }
/* The link to these mustn't leave them under the top bar. */
.warnings { --gap: .6rem; margin-block: 1.5rem; scroll-margin-top: 4.5rem }
.warnings > p { max-width: none }
.warning-card { display: grid; grid-template-columns: auto minmax(0, 1fr); gap: .6rem .75rem; margin: 0; padding: 1rem }
.warning-card > svg { margin-top: .2rem; color: var(--warning) }
.warning-card ul { grid-column: -2; display: flex; flex-wrap: wrap; gap: .4rem; margin: 0; padding: 0; list-style: none }
.warning-card li { margin: 0 }
@media (width > 56rem) { .warning-card { grid-template-columns: auto 27rem minmax(0, 1fr) } }
td .status { white-space: normal }
.track { position: relative; width: clamp(10.5rem, 36vw, 34rem); min-width: 100%; height: 1.6rem; border-radius: .4rem; background: var(--muted) }
.track span { position: absolute; inset-block: 0; overflow: hidden; border-inline-end: 2px solid var(--background); border-radius: .4rem; box-shadow: inset 4px 0 var(--bib); background: color-mix(in srgb, var(--bib) 24%, var(--card)); font-size: .8rem; line-height: 1.6rem; text-indent: .7rem; text-align: start; text-overflow: ellipsis; white-space: nowrap }

/* What a family reads. */
.diary { display: grid; gap: 1.75rem; line-height: 1.5; width: 100%; max-width: 44rem; margin-inline: auto }
.diary .hero { padding-bottom: 8rem; background-size: 44rem 8.8rem, auto }
.chapter { display: grid; gap: .5rem; margin: 0; padding: 0; border: 0 }
.chapter > hgroup { padding-inline-start: .9rem; border-inline-start: 4px solid var(--bib) }
.chapter h2, .shelf h2 { font: bold 1.4rem var(--font-story) }
.chapter .prose { font-size: 1.2rem }
.group-name { display: inline-flex; align-items: center; gap: .35rem; white-space: nowrap }
.read-on { display: flex; align-items: center; gap: .3rem; color: var(--primary-text) }
@media print {
  .hero { print-color-adjust: exact }
  .timeline > li { break-inside: avoid; print-color-adjust: exact }
}

/* The screens that a visitor can open. */
.scenery { display: grid; align-content: start; justify-items: center; gap: 2rem; min-height: 100dvh; padding: 10vh 1rem 2rem; background: url(./mountains.svg) bottom / max(100%, 60rem) auto no-repeat, var(--sky) }
.scenery > hgroup, .scenery > hgroup p { color: white; text-align: center }
.scenery > hgroup .brand { display: flex; align-items: center; justify-content: center; gap: .6rem; font: bold 2rem var(--font-story) }
.scenery > .stack { width: 100%; max-width: 25rem; padding: 1.75rem; border-radius: var(--radius); background: var(--card) }
.scenery .card { padding: 0; border: 0; box-shadow: none }

.signed-out { visibility: hidden }
.sign-in-again { width: 26rem; border: 0; background: none; box-shadow: none }
.sign-in-again[open] { display: grid; gap: 1rem }
.sign-in-again > .row { order: -1 }
.sign-in-again::backdrop { background: var(--background) }

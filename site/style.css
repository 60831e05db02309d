@import "stet/look";

/* Plum ink on warm paper, in type that's large enough to read without glasses. */
@palette { color: #8a3654; gray: warm }

:root {
  --font-size: 17px;
  --spacing: 4.5px;
  --radius: 0.6rem;
  --font-book: "Iowan Old Style", "Palatino Linotype", Palatino, Charter, Georgia, "Liberation Serif", serif;
  --font-heading: var(--font-book);
}

@media screen {
  body { background: light-dark(#faf6ef, var(--background)) }
}

h1 { font-size: 2.3rem; font-weight: 500 }
h2 { font-size: 1.5rem; font-weight: 500 }
h1, h2, h3 { font-family: var(--font-book); letter-spacing: -0.01em; overflow-wrap: anywhere }
.shell > main { max-width: 56rem }
.shell > main > form, .shell > main details form { max-width: none }
.shell > main > details { margin-top: 2rem }
.shell > main > section { border-top: 0 }
.shell nav .badge { color: var(--primary-foreground); background: var(--primary) }
.card > p, .card > h2, .card > ul { margin-block: 0 }
.list > li { align-items: center }
.list small { white-space: normal; overflow-wrap: anywhere }
.list.sent > li > div, .list > .person > div { flex: 1 1 13rem }
p.alert { max-width: none }
.brand { font-family: var(--font-book); font-size: 1.2rem }
.lead { font-size: 1.2rem; line-height: 1.55; color: var(--muted-foreground) }
input.year { width: 7rem }
select.part { max-width: 18.25rem }

/* A name may be a hundred letters with no space in it. */
.asker, .person strong, .reader-boxes span, .readers, .dedication, .lead, .alert, dialog, .toasts { overflow-wrap: anywhere }
.own-name { max-width: 10rem; overflow: hidden; text-overflow: ellipsis }

/* The top bar. Only her own name gives way, and on a tablet the links get a row to themselves. */
@media screen and (width > 48rem) {
  .shell > header > :is(.brand, nav) { flex: none }
  .shell > header > .row, .shell > header > .row > button { flex: 0 1 auto; min-width: 0 }
}

@media screen and (48rem < width <= 75rem) {
  .shell > header:has(> nav) { flex-wrap: wrap; height: auto; row-gap: 0.25rem; padding-block: 0.5rem }
  .shell > header > nav { order: 1; width: 100% }
  :root:has(.shell > header > nav) { scroll-padding-top: 2.5rem }
}

/* Signing in */
.welcome { display: grid; grid-template-columns: repeat(auto-fit, minmax(min(20rem, 100%), 1fr)); gap: 3rem; align-items: center; align-content: center; max-width: 62rem; min-height: 100dvh; margin-inline: auto; padding: 2rem 1.25rem }
.welcome h1 { font-size: 3.2rem; line-height: 1.05 }
.welcome > div > svg { width: 3rem; height: 3rem; color: var(--primary-text) }
.sign-in { width: 100%; max-width: 24rem; margin-inline: auto }
.signed-out { visibility: hidden }
.sign-in-again { width: 26rem; border: 0; background: none; box-shadow: none }
.sign-in-again[open] { display: grid; gap: 1rem }
.sign-in-again > .row { order: -1 }
.sign-in-again::backdrop { background: var(--background) }
fieldset[name=code] { display: contents }

/* The family */
.family-link input { flex: 1 1 16rem; width: auto }
.list > .person > .row { flex-wrap: wrap; max-width: 100% }
.stopped { margin-block: 0.4rem 0 }
.address { display: block; color: var(--muted-foreground); overflow-wrap: anywhere }

/* A memory keeps every space and line that she typed. */
.story, .book h3 { white-space: pre-wrap; overflow-wrap: anywhere }
.story { font-family: var(--font-book); font-size: 1.2rem; line-height: 1.65 }

/* Writing */
.memory-form { gap: 1.5rem }
.memory-form textarea { min-height: 15rem; max-height: none; padding: 0.9rem 1rem }
.memory-form legend { font-family: var(--font-book); font-size: 1.3rem; font-weight: 500 }
.memory-form fieldset > .row { gap: 0.6rem 1.5rem }
.memory-form fieldset > .row:has(button) { gap: 0.6rem }
.relation { width: 100%; display: grid; grid-template-columns: 8rem 9.5rem 8rem 1fr; gap: 0.75rem; align-items: start }
.relation > div { display: grid; gap: calc(var(--spacing) * 1.5) }
.relation input { width: 100% }
.year-meant { overflow-wrap: anywhere }
.year-meant:empty { position: absolute }
.draft button + button { margin-inline-start: 0.6rem }

@media (width < 42rem) {
  .relation { grid-template-columns: 6.5rem 1fr }
  .relation > :nth-child(n + 3) { grid-column: 1 / -1 }
}

/* A book */
.book { display: grid; grid-template-columns: minmax(0, 38rem); justify-content: center; gap: 3.5rem }
.cover { display: grid; gap: 0.9rem; justify-items: center; text-align: center }
.cover > * { margin: 0 }
.cover > svg { width: 2.2rem; height: 2.2rem; color: var(--primary-text) }
.cover h1 { font-size: clamp(2rem, 6vw, 2.9rem); line-height: 1.1 }
.dedication { font: italic 1.25rem var(--font-book); color: var(--muted-foreground) }
.contents { display: flex; flex-wrap: wrap; justify-content: center; gap: 0.4rem 1.3rem; margin-top: 0.8rem; font-family: var(--font-book); font-size: 1.05rem }
.chapter { display: grid; grid-template-columns: minmax(0, 1fr); gap: 2.4rem }
.chapter, .chapter article { scroll-margin-top: 5.5rem }
.chapter > h2 { margin: 0; display: flex; align-items: center; gap: 1.2rem; font-size: 1.7rem; font-style: italic; color: var(--primary-text) }
.chapter > h2::before, .chapter > h2::after { content: ""; flex: 1; border-top: 1px solid var(--border) }
.chapter article > * { margin-block: 0 }
.chapter article > * + * { margin-top: 0.6rem }
.chapter .dateline + h3 { margin-top: 0.15rem }
.chapter h3 { font-size: 1.55rem; font-weight: 500; line-height: 1.2 }
.dateline { font-size: 0.9rem; color: var(--muted-foreground); overflow-wrap: anywhere }
.asked { padding-inline-start: 0.9rem; border-inline-start: 2px solid var(--primary-text); font-family: var(--font-book); font-size: 1.05rem; color: var(--muted-foreground); overflow-wrap: anywhere }
.readers { display: inline-flex; align-items: center; gap: 0.45rem; font-size: 0.9rem; color: var(--muted-foreground) }

/* Each button has a column of its own, so a second press never lands on the other. */
.actions:has(button) { display: grid; grid-template-columns: repeat(3, 1fr); gap: 0.25rem }
.actions > .later { grid-column: 2 }
.actions > a { grid-column: 3 }

@media (width < 42rem) {
  .actions:has(button) { flex-basis: 100% }
  .actions:has(button) > * { min-height: 2.6rem; padding-inline: 0.3rem }
}

@media screen {
  .book { padding: 3.5rem clamp(1rem, 4vw, 3rem); background: var(--card); border: 1px solid var(--border); border-radius: var(--radius); box-shadow: 0 1px 2px #0000000d, 0 12px 32px -16px #3b1d1026 }
}

@media print {
  :root { color-scheme: light }
  .screen-only, .shell > header { display: none }
  .book, .chapter { display: block }
  .cover { padding-top: 8cm }
  .chapter { break-before: page }
  .chapter article { margin-top: 2rem }
  .chapter h2, .chapter h3, .dateline { break-after: avoid }
}

/* Correcting a date */
.followers { display: grid; gap: 0.4rem }
.followers ul { margin: 0; padding-inline-start: 1.2rem }

/* The bookshelf */
.shelf { display: grid; gap: 3rem; padding: 0; list-style: none }
.shelf li { display: flex; flex-wrap: wrap; align-items: center; gap: 1.5rem 3rem; margin: 0 }
.shelf li > div { flex: 1 1 18rem }
.volume { width: 15rem; display: grid; gap: 0.5rem; place-content: center; justify-items: center; min-height: 19rem; padding: 2rem 1.5rem 2rem 2.2rem; text-align: center; text-decoration: none; font-family: var(--font-book); color: #fbf0dc; background: linear-gradient(90deg, #0004 0, #0001 0.7rem, #fff2 0.8rem, #0000 1.1rem), #742c46; border-radius: 0.25rem 0.7rem 0.7rem 0.25rem; box-shadow: 0 14px 24px -14px #3b1d10aa; transition: translate 0.15s }
.volume:hover { translate: 0 -3px }
.volume svg { width: 1.8rem; height: 1.8rem }
.volume strong { font-size: 2rem; font-weight: 500; line-height: 1.1; overflow-wrap: anywhere }
.volume small { margin-top: 1rem; font-size: 1rem; font-style: italic; color: inherit }

/* One relative's memories */
.selection label { flex: 1; display: flex; align-items: center; gap: 1rem; cursor: pointer }
.selection label > div { display: grid; min-width: 0; overflow-wrap: anywhere }

/* Questions and subjects */
.chips { display: flex; flex-wrap: wrap; gap: 0.5rem }
.chips label { padding: 0.4rem 0.9rem 0.4rem 0.7rem; border: 1px solid var(--border); border-radius: 2rem; cursor: pointer }
.chips label:has(:checked) { border-color: var(--primary-text); background: var(--selected) }
.hint { display: flex; flex-wrap: wrap; align-items: center; gap: 0.75rem; padding: 0.9rem 1.1rem; border: 1px dashed var(--border); border-radius: var(--radius) }
.hint > svg { align-self: start; width: 1.4rem; height: 1.4rem; color: var(--primary-text) }
.hint > div { flex: 1 1 0; min-width: 12rem; display: grid; gap: 0.15rem }
.hint h2 { font-size: 1.15rem; font-weight: 600 }
.hint h2, .hint p { margin: 0 }
@media (width < 42rem) { .hint > button { flex-basis: 100%; min-height: 2.6rem } }
.sent .story { font-size: 1.1rem; line-height: 1.4 }
.subjects { display: grid; grid-template-columns: repeat(auto-fill, minmax(min(20rem, 100%), 1fr)); gap: 0.6rem; padding: 0; list-style: none }
.subjects li { display: flex; align-items: center; justify-content: space-between; gap: 0.5rem; margin: 0; padding: 0.5rem 0.6rem 0.5rem 1rem; background: var(--card); border: 1px solid var(--border); border-radius: var(--radius) }

/* This week's prompt */
.prompt { --gap: 1.4rem; padding: clamp(1.25rem, 5vw, 3rem) }
.question { font-size: clamp(1.7rem, 4.5vw, 2.5rem); line-height: 1.2; white-space: pre-wrap }
.asker { max-width: none; color: var(--muted-foreground) }
.asker strong { color: var(--foreground) }
.asker > svg { width: 1.4rem; height: 1.4rem; color: var(--primary-text) }
.idea em { font-family: var(--font-book); color: var(--foreground) }
.prompt > footer { margin-top: 0.6rem; justify-content: start }
.prompt > footer > :is(button, .button) { min-height: 3rem; padding-inline: 1.2rem; font-size: 1.05rem }
.aside { max-width: none; text-align: center }

@media (width < 42rem) {
  .prompt > footer > :is(button, .button) { flex: 1 1 auto; margin: 0 }
  .prompt > footer > .primary { flex-basis: 100% }
  .asker > .badge { margin: 0 }
}

/* The map of her life */
.life { display: grid; grid-template-columns: repeat(auto-fill, minmax(8.8rem, 1fr)); gap: 0.6rem; padding: 0; list-style: none }
.life li { margin: 0 }
.life a { display: grid; gap: 0.1rem; padding: 0.7rem 0.8rem; color: inherit; text-decoration: none; background: var(--card); border: 1px solid var(--border); border-radius: var(--radius) }
.life a:hover { border-color: var(--primary-text) }
.life strong { font: 500 1.15rem var(--font-book); text-transform: capitalize }
.life small { color: var(--muted-foreground) }
.marks { display: grid; grid-template-columns: repeat(10, 1fr); align-items: end; gap: 3px; height: 2rem; margin-bottom: 0.3rem }
.marks > span { background: var(--chart-1); border-radius: 2px }
.marks > .level-0 { height: 4px; background: var(--accent) }
.marks > .level-1 { height: 45% }
.marks > .level-2 { height: 72% }
.marks > .level-3 { height: 100% }

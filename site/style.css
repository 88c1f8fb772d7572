@import "stet/look";

/* Steel blue leaves yellow for safety steps and red for a stopped line, as on the shop floor. */
@palette { color: #1d4f91; gray: cool }

/* This is read at arm's length and pressed with gloves on, so it's larger than usual. */
:root { --font-size: 16px; --spacing: 4.25px; --radius: 8px; --hazard: #f5c211 }

.doorway { display: grid; grid-template-columns: 1fr 1fr; min-height: 100dvh }
.doorway > main {
  align-self: center; width: min(100%, 28rem); margin-inline: auto; padding: 1.5rem;
}
.doorway > aside {
  display: grid; align-content: center; gap: 1rem; padding: clamp(1.5rem, 6vw, 5rem);
  color: #fff; background: #14325c; font-size: 1.15rem;
  border-bottom: 1rem solid;
  border-image: repeating-linear-gradient(-45deg, var(--hazard) 0 16px, #16181d 16px 32px) 16 round;
}
.doorway > aside svg { width: 3rem; height: 3rem; color: var(--hazard) }
.doorway > aside strong { font-size: clamp(1.6rem, 4vw, 3rem); line-height: 1.1 }

@media (width < 48rem) {
  .doorway { grid-template-columns: 1fr; align-content: start }
}

.sign-in { width: 100%; max-width: 24rem; margin-inline: auto }
.signed-out { visibility: hidden }
.sign-in-again { width: 26rem; border: 0; background: none; box-shadow: none }
.sign-in-again[open] { display: grid; gap: 1rem }
.sign-in-again > .row { order: -1 }
.sign-in-again::backdrop { background: var(--background) }
fieldset[name=code] { display: contents }

/* At this width the look puts its nav along the bottom. */
@media (width <= 48rem) {
  :root { --above-bar: calc(4.25rem + env(safe-area-inset-bottom)) }
  .toasts { --toasts-inset: auto 1rem var(--above-bar) auto }
  #notices { bottom: var(--above-bar) }
}

/* Pieces that several screens share */

main > section { border-top: 1px solid var(--border) }

/* A name may have one very long word. */
.step-name, hgroup, .alert, .beside, .log, .costs > li { overflow-wrap: anywhere }

.big { min-height: 3rem; padding-inline: 1.25rem; font-weight: 600 }
.prose { white-space: pre-line; overflow-wrap: anywhere }
.minutes { font-variant-numeric: tabular-nums; white-space: nowrap }
.words { flex: 1 1 12rem; min-width: 0; overflow-wrap: anywhere }
.words > p { margin: .15rem 0 0 }
.retired > .words, .retired > .step-icon { opacity: .65 }

.step-icon {
  display: inline-grid; place-items: center; flex: none; width: 1.75rem; height: 1.75rem;
  border-radius: 6px; color: var(--muted-foreground); background: var(--secondary);
}
.step-icon.safety { color: #16181d; background: var(--hazard) }

.form-dialog { width: 38rem }
.form-dialog > h2 { margin-bottom: 1rem }
.form-dialog form { max-width: none }
.name-and-minutes { display: grid; grid-template-columns: 1fr 8rem; gap: 1rem }

.picker { display: grid; gap: .25rem }
.picker > p { margin: 0 0 .25rem; font-size: .875rem }
.picker > label {
  display: flex; align-items: center; gap: .6rem; padding: .35rem .6rem;
  border-radius: var(--radius);
}
.picker > label:has(:checked) { background: var(--selected) }
.picker input { align-self: center; margin-block: 0 }
.picker .end { margin-inline-start: auto; white-space: nowrap }

.preparation {
  display: flex; flex: 1; flex-wrap: wrap; align-items: center; gap: .5rem 1rem;
  padding-block: .35rem;
}
.preparation > .row { --gap: 0 }
.needs { font-size: .875rem; color: var(--primary-text) }
.put-back-by { font-size: .875rem }

/* The board */

.machine {
  font-size: .8rem; font-weight: 600; letter-spacing: .04em; text-transform: uppercase;
  color: var(--primary-text);
}
.search { width: 100%; max-width: 32rem; min-height: 2.75rem }
.stopped, .unfinished { margin-bottom: 2.5rem }
.tiles {
  display: grid; grid-template-columns: repeat(auto-fill, minmax(min(100%, 19rem), 1fr)); gap: 1rem;
  padding: 0; list-style: none;
}
.tiles > li { margin: 0 }
.tile {
  display: flex; flex-direction: column; gap: .25rem; height: 100%; color: inherit;
  text-decoration: none; overflow-wrap: anywhere;
}
.tile:hover { border-color: var(--primary) }
.unfinished .tile { border-color: var(--primary); background: var(--selected) }
.tile > strong { font-size: 1.125rem }
.symptoms {
  display: -webkit-box; -webkit-box-orient: vertical; -webkit-line-clamp: 2; overflow: hidden;
  font-size: .9rem;
}
.getting-started { display: grid; gap: .5rem }

/* Fixes */

.fixes { display: grid; gap: .6rem; padding: 0; list-style: none; container-type: inline-size }
.fix {
  display: flex; flex-wrap: wrap; align-items: center; gap: .6rem 1rem; margin: 0;
  padding: .8rem 1rem;
  border: 1px solid var(--border); border-radius: calc(var(--radius) * 1.5);
  background: var(--card);
}
.fix.first:not(.in-hand ~ * *) {
  border-color: var(--primary); box-shadow: 0 0 0 1px var(--primary);
}
.fix h3 { margin: 0; font-size: 1.1rem }
.words > .record { font-size: .85rem }
.fix > .actions { --gap: .25rem; flex-wrap: nowrap; justify-content: end }
.fix > .actions:empty { display: none }
/* This takes up room even when it's empty, so that the figures of every row line up. */
.fix-menu { width: 2.5rem }
.place {
  display: grid; place-items: center; flex: none; width: 2.25rem; height: 2.25rem;
  border-radius: 50%;
  font-weight: 700; background: var(--secondary);
}
.first > .place { color: var(--primary-foreground); background: var(--primary) }

.steps {
  display: flex; flex: 100%; flex-wrap: wrap; gap: .35rem; margin: 0; padding: 0; list-style: none;
}
.step {
  display: flex; align-items: center; gap: .4rem; margin: 0; padding: .15rem .55rem .15rem .15rem;
  border-radius: 8px; font-size: .85rem; background: var(--secondary);
}
.step.safety { font-weight: 600; background: var(--warning-soft) }
.step > .step-icon { width: 1.4rem; height: 1.4rem }
.step > .minutes {
  display: flex; align-items: center; gap: .15rem; font-weight: 400; color: var(--muted-foreground);
}
.step.put-back { flex-wrap: wrap }
.needed-by { flex: 0 1 auto; justify-self: start; white-space: normal; overflow-wrap: anywhere }
.step.in-place { background: var(--success-soft) }
.step.in-place > .minutes { color: var(--success) }

.odds { display: flex; flex: none; gap: .25rem; margin: 0; text-align: center }
.odds > div {
  display: flex; flex-direction: column-reverse; gap: 0; width: 4.4rem; padding-block: .3rem;
  border-radius: var(--radius);
}
.odds dt { font-size: .72rem; font-weight: 400; color: var(--muted-foreground) }
.odds dd { margin: 0; font-size: 1.15rem; font-weight: 600; font-variant-numeric: tabular-nums }
.odds > .score { color: var(--primary-text); background: var(--selected) }
.how { max-width: 44rem; font-size: .9rem }

@container (width < 40rem) {
  .fix > .place { align-self: start }
  .fix > .words { flex-basis: calc(100% - 3.5rem) }
  .fix > .actions { margin-inline-start: auto }
  .odds > div { width: 4rem }
}

/* A breakdown */

.banner {
  display: flex; flex-wrap: wrap; align-items: center; gap: .75rem 1.5rem; padding: 1rem 1.25rem;
  border-radius: calc(var(--radius) * 1.5); background: var(--success-soft); --tone: var(--success);
}
.banner.down, .tile.down { background: var(--destructive-soft); --tone: var(--destructive) }
.banner > hgroup { flex: 1 1 20rem; min-width: 0 }
.banner h1 a { color: inherit; text-decoration: none }
.banner h1 a:hover { text-decoration: underline }
.banner .machine, .tile.down .machine { color: var(--tone) }
.clock { display: grid; margin: 0; color: var(--tone); font-size: .85rem; font-weight: 600 }
.clock > .minutes { font-size: 1.9rem; font-weight: 700; line-height: 1.1 }
.tile.down { border-color: var(--destructive) }
.tile > .clock { margin-top: auto; padding-top: .5rem }

/* The margins keep it clear of the bars, and of a toast. */
.warns { outline: none; scroll-margin-block: 5rem 10rem }
.interrupted {
  display: flex; flex-wrap: wrap; align-items: center; gap: 1rem; padding: 1.25rem;
  color: #fff; background: #b3161c; font-size: 1.1rem;
}
.interrupted > svg { width: 2.5rem; height: 2.5rem; color: inherit }
.interrupted strong { font-size: 1.4rem; line-height: 1.2 }

/* This is kept small, so that the dialog under it can still be used. */
.above-dialog {
  inset: .5rem .5rem auto; display: grid; gap: .5rem; width: min(100% - 1rem, 38rem);
  max-height: calc(100dvh - 1rem); margin: 0 auto; padding: .5rem; outline: none;
  border: 2px solid #b3161c; border-radius: calc(var(--radius) * 1.5); background: var(--card);
  box-shadow: 0 .5rem 2rem rgb(0 0 0 / .4);
}
.above-dialog > * { margin: 0 }
.above-dialog > .interrupted { padding: .75rem; font-size: 1rem }
.above-dialog > .interrupted > :is(svg, button) { display: none }
.above-dialog strong { font-size: 1.1rem }

.workspace {
  display: grid; grid-template-columns: minmax(0, 1fr) 22.5rem; align-items: start; gap: 1.5rem;
}
.workspace section:not(.card) { margin: 0; padding: 0; border: 0 }
.workspace section { --gap: .6rem }
.workspace h2 { margin: 0 }
.workspace section[id] { scroll-margin-top: 5rem }
.workspace section > header { margin: 0 }
.workspace header > h2 { flex: none; margin-inline-end: 0 }

/* With one column, the steps and the log come below a long list, so they get links. */
.jumps { display: none }
@media (width < 64rem) {
  .workspace { grid-template-columns: minmax(0, 1fr) }
  .jumps { display: flex }
}

.log { margin: 0; padding: 0; list-style: none; font-size: .9rem }
.log > li {
  position: relative; display: grid; margin: 0 0 0 .3rem; padding: 0 0 .7rem 1rem;
  border-inline-start: 2px solid var(--border);
}
.log > li:last-child { border-color: transparent; padding-bottom: 0 }
.log > li::before {
  content: ""; position: absolute; inset-inline-start: -6px; top: .35rem; width: 10px; height: 10px;
  border-radius: 50%; background: var(--input);
}
.log > .note::before { background: var(--primary) }
.log > .note > span { font-style: italic }
.note-form > div { flex: 1 1 10rem }

.step-list { display: grid; gap: .35rem; margin: 0; padding: 0; list-style: none }
.step-list > li {
  display: flex; align-items: center; gap: .7rem; margin: 0; padding: .4rem .5rem;
  border-radius: var(--radius); background: var(--muted);
}
.step-list > :is(.in-place, .done) { background: var(--success-soft) }
.step-list .words { display: grid; flex-basis: 0 }
.step-list .title {
  display: flex; align-items: start; gap: .4rem; font-weight: 600; line-height: 1.3;
}
.step-list .step-icon { width: 1.3rem; height: 1.3rem; font-size: .8rem }
.tick {
  display: grid; place-items: center; flex: none; width: 2.75rem; height: 2.75rem;
  border: 2px solid var(--input); border-radius: var(--radius); background: var(--card);
  font-size: 1.3rem;
}
button.tick:hover { border-color: var(--primary) }
:is(.in-place, .done) > .tick {
  color: var(--card); border-color: var(--success); background: var(--success);
}
/* A row is as high once it's done, so that the next doesn't slide under a finger. */
.put-backs > li { display: grid; grid-template-columns: auto minmax(0, 1fr) 5.25rem }
.put-backs small { overflow: hidden; white-space: nowrap; text-overflow: ellipsis }
/* With a pointer for a cursor, a phone doesn't pass a tap on this to the nearest button. */
.covered {
  position: fixed; z-index: 100; margin: 0; cursor: pointer; user-select: none;
  touch-action: manipulation; -webkit-tap-highlight-color: transparent;
}
aside .step-list { font-size: .9rem }
.step-list small, .log small { font-size: .8rem }
@media (width < 40rem) {
  .workspace .card { padding: .75rem }
  .step-list .prose { font-size: .9rem }
}

.workspace .put-back-card { border-width: 2px }
.put-back-card > header { min-height: 2rem }
.workspace .after-repair { border-color: var(--primary) }
.left-over { display: flex; gap: .5rem; margin: 0; overflow-wrap: anywhere }
.left-over > svg { flex: none; margin-top: .2rem; color: var(--primary-text) }
.workspace .in-hand { --gap: .9rem; border: 2px solid var(--primary); outline: none }
.in-hand > .words { flex: none }
.in-hand h3 { margin: 0; font-size: 1.5rem }
.results { display: grid; grid-template-columns: 1fr 1fr; gap: .75rem }
.results > button { min-height: 3.5rem; font-size: 1.1rem }
.results > .failed:enabled {
  color: var(--destructive); background: var(--destructive-soft); border: 1px solid;
}
.results > .worked:enabled { color: var(--card); background: var(--success) }
.words > .badge { margin-top: .4rem; white-space: normal }

/* History */

.below { display: block }
.costs { display: grid; gap: .6rem; padding: 0; list-style: none }
.costs > li {
  display: grid; grid-template-columns: minmax(0, 2fr) minmax(0, 3fr) 6.5rem; align-items: center;
  gap: .25rem 1rem; margin: 0;
}
.costs a { color: inherit; font-weight: 600; text-decoration: none }
.costs a:hover { text-decoration: underline }
.costs .bar { min-width: 2px; height: 1.25rem; border-radius: 4px; background: var(--primary) }
.costs .minutes { text-align: end }
@media (width < 40rem) {
  .costs > li { grid-template-columns: minmax(0, 1fr) 6.5rem }
  .costs > li > :first-child { grid-column: 1 / -1 }
}

/* People */

.people > li { align-items: center; gap: .75rem }

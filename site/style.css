@import "stet/look";

@palette { color: #1f5c8b; gray: warm; buttons: ink }

:root {
  --radius: 6px;
  --font-size: 14px;
  --serif: "Iowan Old Style", Charter, Georgia, "Liberation Serif", serif;
  --font-heading: var(--serif);
  --desk: light-dark(#ebe6db, #171614);
  --panel: light-dark(#f7f4ed, #1f1e1b);
  --paper: light-dark(#fffefa, #2d2b27);
  --rule: light-dark(#d6cfc0, #47443d);
  --type-lines: light-dark(#e4dfd3, #403d37);
  --local: light-dark(#fdf0c4, #4a3f1e);
  --ad: light-dark(#e5edf3, #283642);
  --four-inks: linear-gradient(90deg, #00a6e0 25%, #e5308c 0 50%, #ffd900 0 75%, #111 0);
}

body { background: var(--desk) }
.app button:not(.plain, .ghost, .primary, .link, [role], th *, .pages > li > *, [aria-pressed="true"]) {
  box-shadow: inset 0 0 0 1px var(--rule);
}

/* Towns */

.town-0 { --town: #2a66c4 }
.town-1 { --town: #187d52 }
.town-2 { --town: #8b4cc8 }
.town-3 { --town: #ab5f00 }
.town-4 { --town: #c0337d }

.towns {
  display: inline-flex;
  flex: none;
  width: fit-content;
  border-radius: 4px;
  overflow: hidden;
}
.town {
  display: inline-grid;
  place-items: center;
  flex: none;
  min-width: 1.3em;
  height: 1.4em;
  padding-inline: 1px;
  border-radius: 4px;
  background: var(--town);
  color: white;
  font: 700 10.5px/1 var(--font-sans);
}
.towns .town { border-radius: 0 }

.inks {
  flex: none;
  width: 9px;
  height: 9px;
  border-radius: 2px;
  outline: 1px solid var(--rule);
  background: #111;
}
.inks.color { width: 32px; background: var(--four-inks) }
.color-mark {
  display: block;
  width: fit-content;
  padding-bottom: 3px;
  background: var(--four-inks) bottom / 100% 3px no-repeat;
  color: var(--foreground);
  font: 600 10px/1.4 var(--font-sans);
}
.place-mark {
  display: block;
  color: var(--muted-foreground);
  font: 500 11px/1.4 var(--font-sans);
  overflow-wrap: anywhere;
}

/* The frame */

.app {
  display: grid;
  grid-template: "top top top" auto "tray main review" minmax(0, 1fr) / 248px minmax(0, 1fr) 288px;
  height: 100dvh;
}
.app > main { grid-area: main; position: relative; overflow: auto; padding: 14px 20px 40px }

.masthead {
  grid-area: top;
  display: flex;
  align-items: center;
  gap: 4px 14px;
  min-height: 52px;
  padding: 6px 16px;
  border-bottom: 3px double var(--foreground);
  background: var(--panel);
}
.masthead .brand { font: 700 22px/1 var(--serif); letter-spacing: -0.02em; white-space: nowrap }
.masthead h1 {
  margin: 0;
  overflow: hidden;
  color: var(--muted-foreground);
  font: italic 400 17px/1.3 var(--serif);
  text-overflow: ellipsis;
  white-space: nowrap;
}

.tools { display: flex; gap: 2px; margin-left: auto }

.summary { display: flex; gap: 20px; margin: 0 0 10px }
.summary > div { flex: 1 1 auto }
.summary > div + div { padding-left: 20px; border-left: 1px solid var(--rule) }
.summary dt { color: var(--foreground); font-size: 12px; font-weight: 600 }
.summary dd { margin: 0; color: var(--muted-foreground); font-size: 12px }
.summary dt + dd { color: var(--foreground); font: 700 30px/1.1 var(--serif) }

.summary .flagged dt + dd { color: var(--destructive) }

.app > aside { position: relative; overflow: auto; padding: 14px; background: var(--panel) }
.app > aside h2 { margin: 0; font: 700 18px/1.3 var(--serif) }
.app > aside section { outline: none }
.review {
  grid-area: review;
  display: grid;
  align-content: start;
  gap: 20px;
  border-left: 1px solid var(--rule);
}

/* The sharing map */

.sharing-map {
  margin: 12px 0;
  padding: 6px 8px;
  border-radius: var(--radius);
  background: var(--panel);
  overflow-x: auto;
}
.sharing-map svg { display: block; width: 100%; height: auto; margin-inline: auto }
.sharing-map figcaption {
  position: sticky;
  left: 0;
  margin: 2px 0 0;
  font-size: 12px;
  text-align: center;
}
.strand { pointer-events: none; transition: opacity 0.2s }
.strand.dimmed { opacity: 0.2 }
.strand path {
  fill: none;
  stroke: var(--town);
  stroke-width: 3.5;
  stroke-linecap: round;
  transition: d 0.5s;
}
.strand text { fill: var(--foreground); font-size: 12px; font-weight: 600; text-anchor: end }
.crossing { cursor: pointer }
.crossing .target { fill: transparent }
.crossing:hover .target { fill: var(--desk) }
.crossing .bundle { fill: var(--paper); stroke: var(--input); transition: y 0.5s, height 0.5s }
.crossing.local .bundle { fill: var(--local) }
.crossing text { fill: var(--muted-foreground); font-size: 11px; text-anchor: middle }
.crossing .page-number { fill: var(--foreground); font-weight: 600 }

/* Pages */

/* The chosen edition decides what a drag changes, so it stays in view. */
.editions {
  position: sticky;
  z-index: 2;
  top: -14px;
  display: flex;
  flex-wrap: wrap;
  gap: 6px;
  margin: -6px -8px -6px;
  padding: 8px;
  background: var(--desk);
}
/* Whatever is scrolled to or focused stays clear of that row. On a phone it's html that scrolls. */
html, .app > main { scroll-padding-block: 56px 12px }
.editions button { min-height: 30px; padding: 0 10px; gap: 6px; font-size: 13px }
.editions button[aria-pressed="true"] { background: var(--foreground); color: var(--background) }

.pages {
  display: grid;
  grid-template-columns: repeat(auto-fill, minmax(204px, 1fr));
  gap: 20px 14px;
  margin: 10px 0 0;
  padding: 0;
  list-style: none;
}
.pages > li {
  position: relative;
  display: grid;
  grid-template-columns: minmax(0, 1fr);
  align-items: stretch;
  margin: 0;
  padding: 0;
  border: 0;
  background: var(--desk);
}
.pages > li > button { position: absolute; top: -3px; left: -6px; z-index: 1 }
.page > header { padding-left: 20px }
.page { display: flex; flex-direction: column; gap: 5px; width: 100%; min-width: 0; height: 100% }
.page > header, .page > footer { display: flex; align-items: center; gap: 6px; margin: 0 }
.page h3 {
  flex: 1;
  min-width: 0;
  margin: 0;
  overflow: hidden;
  font-size: 15px;
  text-overflow: ellipsis;
  white-space: nowrap;
}
.pages-intro { display: flex; align-items: center; gap: 12px; margin-top: 6px }
.pages-intro .hint { flex: 1; margin: 0 }
mark { padding-inline: 3px; background: var(--local); color: var(--foreground) }
.folio { font-size: 19px }
.versions { display: flex; flex: 1; flex-wrap: wrap; gap: 5px }
.plate-count { color: var(--muted-foreground); font-size: 12px; white-space: nowrap }

.sheet {
  display: grid;
  flex: 1;
  grid-template: repeat(8, minmax(34px, auto)) / repeat(6, minmax(0, 1fr));
  gap: 3px;
  padding: 6px;
  background: var(--paper);
  box-shadow: 0 1px 2px #0003, 0 4px 12px #0001;
}

/* Slots */

.slot {
  display: flex;
  flex-direction: column;
  align-items: stretch;
  gap: 2px;
  min-width: 0;
  padding: 2px;
  border-radius: 2px;
  text-align: start;
  white-space: normal;
}
button.slot:hover { outline: 1.5px solid var(--input) }
.slot.local { background: var(--local) }
.slot-name {
  display: flex;
  align-items: center;
  justify-content: space-between;
  padding-inline: 2px;
  color: var(--muted-foreground);
  font-size: 9.5px;
  font-weight: 400;
  line-height: 1.2;
}
.slot-name svg { width: 10px; height: 10px }

.band { display: flex; flex: 1; flex-direction: column; gap: 3px; min-width: 0; padding: 2px }
.headline { font: 700 12.5px/1.1 var(--serif); overflow-wrap: anywhere }
.large .headline, .full .headline { font-size: 20px; line-height: 1.02; letter-spacing: -0.01em }

/* Gray lines stand in for a story's text. */
.band.story::after {
  content: "";
  flex: 1;
  order: 1;
  background: repeating-linear-gradient(var(--type-lines) 0 2px, transparent 0 5px);
}
.local .band.story::after { --type-lines: color-mix(in srgb, var(--local), var(--foreground) 10%) }
.large .band.story::after { mask: linear-gradient(90deg, #000 48%, #0000 0 52%, #000 0) }

.band.ad, .band.filler, .band.blank {
  align-items: center;
  justify-content: center;
  text-align: center;
}
.band.ad {
  border: 1px solid color-mix(in srgb, var(--ad), var(--foreground) 30%);
  background: var(--ad);
}
.band.ad .headline { font: 700 11.5px/1.15 var(--font-sans) }
.band.filler .headline { font-style: italic; font-weight: 400 }
.band.blank { border: 1px dashed var(--input) }
.band.blank .headline { color: var(--muted-foreground); font: 400 11px/1.1 var(--font-sans) }
.band.flagged {
  outline: 1.5px solid var(--destructive);
  outline-offset: -1px;
  background: var(--destructive-soft);
}

.divided .band + .band.story, .divided .band + .band.filler {
  border-top: 1px solid color-mix(in srgb, var(--local), var(--foreground) 20%);
}
.divided.large .headline { font-size: 16px }

/* A small slot that's divided has room only for a line or two from each group. */
.divided:is(.box, .strip) .band {
  display: block;
  align-content: center;
  line-height: 1;
  text-align: start;
}
.divided:is(.box, .strip) .band::after { content: none }
.divided:is(.box, .strip) .band .towns { margin-right: 3px; vertical-align: -1px }
.divided:is(.box, .strip) .band .headline { font-size: 11.5px }
.slot .town { font-size: 9px }

.turn { display: block; color: var(--primary-text); font: 600 10px/1.2 var(--font-sans) }
.turn.on { order: 2; text-align: end }
.turn.broken { color: var(--destructive) }

.band.traced, .slot.pointed-out {
  outline: 2.5px solid var(--ring);
  outline-offset: 1px;
  animation: arrive 0.6s;
}
@keyframes arrive { from { outline-offset: 12px; outline-color: transparent } }

/* The tray */

.tray {
  grid-area: tray;
  display: grid;
  grid-template-columns: minmax(0, 1fr);
  align-content: start;
  gap: 18px;
  border-right: 1px solid var(--rule);
}
.tray input { width: 100%; margin-top: 8px }
.tray .import { width: 100%; margin-top: 8px }
.tray h3 { margin: 14px 0 2px; font-size: 12px; font-weight: 700 }
.tray h3 small { color: var(--muted-foreground); font-weight: 400 }
.items { margin: 0 -6px; padding: 0; outline: none; list-style: none }
.items li { display: flex; align-items: center; gap: 2px; margin: 0; border-radius: 4px }
.items li:hover { background: var(--desk) }
.items li:has([aria-pressed="true"]) { background: var(--selected) }
.items .flagged .item-title { color: var(--destructive) }
.items .icon { color: var(--muted-foreground) }
.item-title {
  display: block;
  flex: 1;
  min-width: 0;
  padding: 4px 6px;
  font: 14px/1.15 var(--serif);
  overflow-wrap: anywhere;
  text-align: start;
  white-space: normal;
}
.item-title svg {
  display: inline;
  width: 12px;
  height: 12px;
  margin-left: 4px;
  vertical-align: -1px;
}

.items .icon svg { width: 13px; height: 13px }

/* Picking things up */

.slip {
  display: flex;
  align-items: center;
  gap: 4px;
  width: 100%;
  margin-top: 6px;
  padding: 8px 8px 8px 4px;
  border-radius: 2px;
  background: var(--paper);
  box-shadow: 0 1px 2px #0004;
  cursor: grab;
  text-align: start;
  white-space: normal;
}
.slip > svg { flex: none; color: var(--muted-foreground) }
.slip-name { flex: 1; font: 700 14px/1.15 var(--serif); overflow-wrap: anywhere }
.slip[aria-pressed="true"] { outline: 2px solid var(--ring) }

.holding .slot { outline: 1px dashed var(--ring); outline-offset: -1px; cursor: copy }
.holding .slot.aimed { outline: 2.5px solid var(--ring); outline-offset: 0 }
.holding .slot.lifted { opacity: 0.4 }

.ghost-slip {
  position: fixed;
  z-index: 6;
  max-width: 14rem;
  padding: 6px 10px;
  background: var(--paper);
  box-shadow: 0 4px 14px #0006;
  font: 700 14px/1.15 var(--serif);
  translate: 12px 10px;
  rotate: -2deg;
  pointer-events: none;
}

/* The bar lies over a side column, so that it hides no slot. It grows upward, away from Cancel. */
.hand-bar {
  --most: calc(100dvh - 72px);
  position: fixed;
  z-index: 5;
  inset: auto auto 12px 8px;
  display: flex;
  flex-direction: column;
  justify-content: space-between;
  gap: 8px 12px;
  width: 232px;
  min-height: min(var(--tallest), var(--most));
  max-height: var(--most);
  padding: 10px 14px;
  border: 2px solid var(--ring);
  border-radius: 8px;
  background: var(--paper);
  box-shadow: 0 6px 24px #0004;
  overflow-wrap: anywhere;
}
.hand-bar > div { overflow-y: auto }
.hand-bar button { flex: none; align-self: end }
.hand-bar .instruction { margin: 2px 0; font-weight: 600 }
.hand-bar .effects { padding: 0; background: none }

/* Flags and suggestions */

.notes { display: grid; gap: 8px; margin: 8px 0 0; padding: 0; list-style: none }
.note {
  display: grid;
  gap: 3px;
  margin: 0;
  padding: 8px 10px;
  border: 1px solid var(--rule);
  border-radius: var(--radius);
  background: var(--paper);
  font-size: 13px;
  overflow-wrap: anywhere;
}
.note h3, .note p { margin: 0; line-height: 1.35 }
.note h3 { font: 700 15px/1.2 var(--serif) }
.note .row { --gap: 6px }
.note .row:not(:empty) { margin-top: 3px }
.note.problem p { color: var(--destructive) }
.note.hole { border-style: dashed; background: none; color: var(--muted-foreground) }
.all-clear { display: flex; gap: 6px; margin: 6px 0 0; color: var(--success); font-size: 13px }
.all-clear svg { flex: none; margin-top: 2px }
.hint { margin: 6px 0 0; color: var(--muted-foreground); font-size: 13px }
.swap { display: grid; grid-template-columns: 1fr auto 1fr; gap: 8px; margin-top: 3px }
.swap svg { width: 14px; color: var(--muted-foreground) }
.swap p { font-size: 12.5px }
.swap small { display: block; color: var(--muted-foreground); font-size: 11px }
.caution { color: var(--warning); font-size: 12px }

/* Tables */

[role="tabpanel"] { margin: 0; padding: 0 }
.listing { margin-inline: 0; padding-inline: 0; border-radius: var(--radius) }
.listing :is(th, td):first-child { padding-left: 12px }
.listing :is(th, td):last-child { padding-right: 12px }
.table-intro { margin-block: 12px }
.checklist { max-height: calc(100dvh - 340px); min-height: 16rem }
/* A route wraps between its page numbers, and never within one. */
.route { overflow-wrap: normal }
.route.badge { height: auto; margin-inline: -4px 0; padding-inline: 4px; white-space: normal }
.table-intro p { margin: 0 }
.table-intro + .alert { margin-bottom: 12px }
.plates-cell { display: inline-flex; align-items: center; gap: 8px }

/* Dialogs */

dialog.editor { width: min(36rem, 100vw - 1.5rem); max-width: none }
dialog.editor.roomy { width: min(62rem, 100vw - 1.5rem) }
.editor > header { display: flex; align-items: start; justify-content: space-between; gap: 12px }
.editor h2 { font: 700 22px/1.2 var(--serif); overflow-wrap: anywhere }
.editor label[for] + * { margin-top: -8px }

.occupants { margin-bottom: 10px; padding: 0; outline: none; list-style: none }
.occupants li {
  display: flex;
  align-items: center;
  gap: 10px;
  min-height: 36px;
  margin: 0;
  padding-block: 3px;
  border-top: 1px solid var(--border);
}
.occupants li:last-child { border-bottom: 1px solid var(--border) }
.occupants .towns { flex: none }
.occupants strong { flex: 1; font: 700 15px/1.2 var(--serif); overflow-wrap: anywhere }
.occupants button { max-width: 45%; overflow-wrap: anywhere; white-space: normal }
.option-name { flex: 1 }

.choices { display: flex; flex-flow: row wrap; align-items: center; gap: 8px 14px }
.choices label { display: flex; align-items: center; gap: 5px; margin: 0 }
.effects { padding: 8px 10px; border-radius: var(--radius); background: var(--secondary) }
.effects p { margin: 0; font-size: 13px }
.coming-off :is(p, ul, li) { margin-block: 0; font-size: 13px; overflow-wrap: anywhere }
.editor .apart { margin-right: auto }

.preview, .outcomes { overflow-wrap: anywhere }
.preview h3 { margin: 0 0 4px; font-size: 14px; font-weight: 700 }
.preview h3 small { color: var(--muted-foreground); font-weight: 400 }
.ticks {
  display: grid;
  grid-template-columns: repeat(auto-fill, minmax(13rem, 1fr));
  gap: 6px 16px;
  margin-top: 8px;
}
.outcomes { margin: 8px 0 0; padding: 0; list-style: none }
.outcomes li { margin: 0; padding-block: 6px; border-top: 1px solid var(--border) }

.proofs {
  display: flex;
  justify-content: safe center;
  gap: 12px;
  margin-bottom: 14px;
  padding: 14px;
  border-radius: var(--radius);
  background: var(--desk);
  overflow-x: auto;
}
.proof {
  display: flex;
  flex: 0 1 216px;
  flex-direction: column;
  gap: 6px;
  min-width: 166px;
  margin: 0;
}
.proof .sheet { flex: none }
.proof figcaption { margin: 0; color: var(--foreground); font-size: 12px }

.town-names { --column-width: 9rem }
.town-names input { border-left: 5px solid var(--town) }
.help { display: grid; gap: 8px; margin-bottom: 16px; padding-left: 1.2em }
.storage-trouble { position: sticky; z-index: 3; top: 0; margin-bottom: 12px }
#conflict { flex-direction: column; gap: 8px }
.name-trouble { margin-bottom: 12px }

/* Smaller windows, and paper */

.jumps { display: none }

@media screen and (max-width: 1120px) {
  .app {
    grid-template: "top top" auto "main review" minmax(0, 3fr) "main tray" minmax(0, 2fr) / minmax(0, 1fr) 280px;
  }
  .tray { border-top: 1px solid var(--rule); border-right: 0; border-left: 1px solid var(--rule) }
  .hand-bar { inset-inline: auto 8px; width: 264px }
}

@media screen and (max-width: 760px) {
  .app { grid-template: "top" "main" "review" "tray" / minmax(0, 1fr); height: auto }
  .app > main { overflow: visible; padding: 12px 10px 24px }
  .app > aside { border-top: 1px solid var(--rule); border-inline: 0 }
  .masthead { flex-wrap: wrap; gap: 0 8px; padding-inline: 10px }
  .masthead .brand { font-size: 19px }
  .masthead h1 { order: 1; width: 100%; font-size: 15px }
  .tools { gap: 0 }
  .summary { gap: 10px }
  .summary > div + div { padding-left: 10px }
  .summary dd + dd { display: none }
  .jumps { display: flex; gap: 16px; margin-bottom: 6px; font-size: 13px }
  .pages { grid-template-columns: repeat(auto-fill, minmax(170px, 1fr)); gap: 16px 8px }
  .editions { top: 0; flex-wrap: nowrap; overflow-x: auto }
  .editions button { flex: none }
  .sheet { padding: 3px }
  .headline { font-size: 11.5px }
  .large .headline { font-size: 17px }
  .checklist { max-height: 75dvh }
  /* There's no side column, so the pages scroll clear of the bar. */
  .hand-bar { --most: 50dvh; inset-inline: 8px; flex-direction: row; width: auto }
  html:has(.holding) { scroll-padding-bottom: 35dvh }
}

@media print {
  body, .pages > li { background: none }
  .app { display: block; height: auto; print-color-adjust: exact }
  .app > main { overflow: visible }
  .checklist { max-height: none }
  .checklist td:has(.route) { min-width: 0 }
  .app > aside, .tools, [role="tablist"], .hint, .pages-intro, .table-intro button, .pages > li > button, .page > header button {
    display: none;
  }
  .pages > li { break-inside: avoid }
}

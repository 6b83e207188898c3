@import "stet/look";

@palette { color: #0f6b66; gray: warm }

:root {
  --radius: 8px;
  --font-size: 15px;
  --margin: clamp(0.6rem, 2.5vw, 2rem);
  --desk: light-dark(#f4efe6, #0f0e0d);
  --kraft: light-dark(#c99a5b, #b98a4e);
}

body { background: var(--desk) }

.top-bar {
  display: flex;
  align-items: center;
  gap: 0.35rem;
  padding: 0.55rem max(var(--margin), (100% - 88rem) / 2 + var(--margin));
  background: #12312f;
  color: #f6f1e7;
}

.top-bar h1 { display: flex; flex: none; align-items: center; gap: 0.55rem; margin: 0 0.6rem 0 0; font-size: 1.2rem }
.top-bar h1 svg { width: 1.6rem; height: 1.6rem; color: #e2b577 }
.top-bar > .end { margin-inline-start: auto }
.top-bar > :is(button, a) { color: inherit }
.top-bar > :is(button, a):is(:hover:not(:disabled), [aria-expanded="true"]) { background: #fff2 }
.top-bar > :focus-visible { outline-color: #e2b577 }
.order-menu { flex: 0 1 auto; min-width: 0 }
.order-menu span { overflow: hidden; text-overflow: ellipsis; white-space: nowrap }

.step-bar { display: flex; justify-content: space-between; align-items: center; gap: 1rem }
.step-bar p { margin: 0 }
.steps { counter-reset: step; gap: 0.4rem; border: 0; box-shadow: none }

.steps [role="tab"] {
  gap: 0.5rem;
  height: auto;
  margin: 0;
  padding: 0.45rem 1rem 0.45rem 0.5rem;
  border: 1px solid transparent;
  border-radius: 2rem;
  box-shadow: none;
  font-size: 1rem;
  font-weight: 600;
}

.steps [role="tab"]::before {
  content: counter(step) / "";
  counter-increment: step;
  display: grid;
  place-items: center;
  width: 1.6rem;
  height: 1.6rem;
  border-radius: 50%;
  background: var(--accent);
  font-size: 0.85rem;
}

.steps [role="tab"]::after { display: none }
.steps [aria-selected="true"] { border-color: var(--border); background: var(--card) }
.steps [role="tab"][aria-selected="true"]::before { background: var(--primary); color: var(--primary-foreground) }
.desk > [role="tabpanel"] { margin: 0; padding: 0 }

.fields { display: grid; grid-template-columns: repeat(auto-fit, minmax(9.5rem, 1fr)); gap: 0.75rem 1rem; align-items: end }
.fields label { margin: 0; font-size: 0.85rem }
.rounding p { margin: 0.15rem 0 0; font-size: 0.85rem }

.desk {
  display: grid;
  grid-template-columns: minmax(0, 1fr);
  gap: 1rem;
  max-width: 88rem;
  margin-inline: auto;
  padding: 1rem var(--margin) 4rem;
}

/* It's at the foot of the window, so that nothing moves under the pointer as it appears. */
.unsaved { position: sticky; bottom: 0.5rem; z-index: 10; margin: 0; font-weight: 600; box-shadow: 0 2px 16px #0005 }
.has-unsaved :focus { scroll-margin-bottom: 8rem }
.has-unsaved .toasts { --toasts-inset: auto 1rem 8.5rem auto }

.panel {
  display: flex;
  flex-direction: column;
  gap: 0.85rem;
  min-width: 0;
  padding: 1.1rem 1.25rem 1.25rem;
  border: 1px solid var(--border);
  border-radius: 12px;
  background: var(--card);
}

.panel > header { display: flex; flex-wrap: wrap; align-items: start; gap: 0.5rem }
.panel > header > :first-child { flex: 1 1 12rem }
.panel h2 { margin: 0; font-size: 1.1rem }
.panel hgroup p { margin: 0.15rem 0 0; font-size: 0.875rem }

.panels { display: grid; grid-template-columns: minmax(0, 1fr); gap: 1rem; align-content: start }
.beside { display: grid; grid-template-columns: minmax(0, 1fr) minmax(0, 25rem); gap: 1rem }

/* A lone column, or a grid with more than eleven sizes, takes the whole width. */
.beside:has(> :only-child),
.beside:has(td:nth-child(13) input) { grid-template-columns: minmax(0, 1fr) }

@media (width < 68rem) {
  .beside { grid-template-columns: minmax(0, 1fr) }
  .step-bar p { display: none }
}

.figures {
  display: grid;
  grid-auto-flow: column;
  grid-auto-columns: 1fr;
  gap: 1px;
  margin: 0;
  overflow: hidden;
  border: 1px solid var(--border);
  border-radius: 12px;
  background: var(--border);
}

.figures > div { padding: 0.8rem 1.25rem; background: var(--card) }
.figures dt { font-size: 0.875rem; font-weight: 600; color: var(--foreground) }
.figures dd { margin: 0 }
.figures .count { font-size: 2rem; font-weight: 700; line-height: 1.2; letter-spacing: -0.02em }
.figures .count + dd { font-size: 0.85rem; color: var(--muted-foreground) }

@media (width < 44rem) {
  .figures { grid-auto-flow: row; grid-template-columns: 1fr 1fr }
  .figures > :first-child:nth-last-child(odd) { grid-column: 1 / -1 }
  .figures > div, .panel { padding: 0.8rem }
  .panel > header > hgroup:first-child { flex-basis: 100% }
  .tools > button.end { margin-inline-start: 0 }
  .panel > header button, .tools > button { padding-inline: 0.55rem }
  .steps [role="tab"] { padding: 0.5rem 0.8rem; font-size: 0.95rem }
  .steps [role="tab"]::before { display: none }
}

/* Cartons. Each is a box with a strip of tape over its top edge. */

.carton {
  display: inline-block;
  flex: none;
  width: 14px;
  height: 12px;
  border-radius: 2px;
  background: linear-gradient(#fff9, #fff9) top / 4px 5px no-repeat var(--box);
  print-color-adjust: exact;
}

.mix-0 { --box: #1f8a83 }
.mix-1 { --box: #4a64c4 }
.mix-2 { --box: #b5508f }
.mix-3 { --box: #6f9a2c }
.mix-4 { --box: #d9692f }
.mix-5 { --box: #3aa3d6 }
.mix-6 { --box: #8659c9 }
.mix-7 { --box: #6b7480 }
.single { --box: var(--kraft) }
.ready { --box: #2f9160 }
.next { --box: #e9a23b }
.extra { --box: #4a64c4 }
.shipped { --box: #9a948a }
.held { border: 1.5px solid var(--destructive); background: var(--destructive-soft) }
.loose { border: 1.5px dotted var(--warning-mark); border-radius: 50%; background: none; width: 12px; margin-inline-start: 2px }

.wall { display: grid; gap: 0.7rem }
.shelf p { display: flex; justify-content: space-between; gap: 1rem; margin: 0 0 0.3rem }
.shelf b { overflow-wrap: anywhere }
.shelf span { font-size: 0.85rem; color: var(--muted-foreground); text-align: end }
.boxes { display: flex; flex-wrap: wrap; gap: 2px; padding-bottom: 2px; border-bottom: 2px solid var(--border) }
.legend { display: flex; flex-wrap: wrap; gap: 0.25rem 1rem; margin: 0; padding: 0; font-size: 0.85rem; list-style: none }
.legend li { margin: 0 }
.legend .carton, .cell .carton { margin-inline-end: 0.45rem }

/* Tables */

.sheet { --row-background: var(--card); font-variant-numeric: tabular-nums }
.sheet table { width: 100%; min-width: 0; table-layout: auto }
.sheet th, .sheet td { height: 2.25rem; padding: 0 0.55rem; white-space: nowrap }
.sheet td { box-shadow: none }
.sheet th { background: var(--card); font-weight: 650; color: var(--foreground) }
.sheet tr:has(.role-total), .sheet tr:has(.role-opens) { --row-background: var(--muted); font-weight: 650 }
.sheet td:has(input) { padding: 0 }
.sheet td + td:has(input) { box-shadow: inset -1px 0 var(--border) }

.sheet input {
  display: block;
  width: 100%;
  min-width: 3.5rem;
  height: 2.25rem;
  padding: 0 0.55rem;
  border: 0;
  border-radius: 0;
  background: none;
  box-shadow: none;
  font: inherit;
  text-align: inherit;
  field-sizing: content;
}

.sheet input:hover { background: var(--selected) }
.sheet input:focus { outline: 2px solid var(--ring); outline-offset: -2px }

.sheet input:has(+ small) { height: 3rem; margin-bottom: -1.3rem; padding-bottom: 1rem }
.sheet input + small { display: block; height: 1.3rem; padding: 0 0.55rem 0 0.35rem; font-size: 0.72rem; font-weight: 400; pointer-events: none }
.sheet td:has(.tone-danger input) { background: var(--destructive-soft) }
.sheet td:has(.tone-warning input) { background: var(--warning-soft) }
.sheet :is(.tone-danger, .tone-warning) :is(input, small) { color: inherit }

.tone-faint, .sheet input::placeholder { color: var(--input); font-weight: 400 }
.tone-strong { font-weight: 650 }
.tone-warning { color: var(--warning); font-weight: 650 }
.tone-danger { color: var(--destructive); font-weight: 650 }
.tone-success { color: var(--success) }

.sheet input.name { min-width: 6rem; max-width: 14rem; font-weight: 600 }
.with-icon { display: flex; align-items: center; padding-inline-start: 0.55rem }
.with-icon .carton { margin: 0 }
.with-icon input.name { min-width: 4rem }
.controls { display: flex; justify-content: space-between; align-items: center }
.sheet td:has(button) { width: 1%; padding: 0 }

/* Pasting */

dialog.paste { width: min(54rem, 100vw - 1.5rem); max-width: none }
.paste form { display: grid; grid-template-columns: minmax(0, 1fr); max-width: none }
.paste textarea { width: 100%; min-height: 8rem; max-height: 14rem; font-family: ui-monospace, monospace; font-size: 0.85rem }
.paste label:has([type="radio"]) { padding-block: 0.2rem }
.paste p { overflow-wrap: anywhere }
.paste .choice p { margin: 0.2rem 0 }
.tally { margin: 0; font-weight: 600 }
.paste .sheet { max-height: 16rem }

/* Shipments */

dialog.record { width: min(34rem, 100vw - 1.5rem); max-width: none }
.record form { display: grid; grid-template-columns: minmax(0, 1fr); max-width: none }
.record .sheet { max-height: max(12rem, 100dvh - 26rem) }
.record .sheet td:first-child { white-space: normal; overflow-wrap: anywhere }
.record .sheet input { min-width: 4.5rem; box-shadow: inset 0 0 0 1px var(--input); font-weight: 600 }
.records .list { margin: 0 }
.records li small { white-space: normal; overflow-wrap: anywhere }
.records button[aria-pressed="true"] { background: var(--primary); color: var(--primary-foreground) }

/* The shortage */

.scarce, .jobs { margin: 0; padding: 0; list-style: none; font-variant-numeric: tabular-nums }
.scarce { display: grid; grid-template-columns: auto minmax(2rem, 1fr) auto auto; gap: 0.55rem 1rem }
.scarce li { display: grid; grid-column: 1 / -1; grid-template-columns: subgrid; align-items: center; margin: 0 }
.scarce li > :nth-child(n + 3) { text-align: end }
.scarce li > :first-child { font-weight: 500 }
.bar div { min-width: 3px; height: 1rem; border-radius: 0 4px 4px 0; background: light-dark(#d9534a, #e0736b); print-color-adjust: exact }

@media screen {
  :is(.scarce, .jobs) li.folded { display: none }
}

.capacity { display: grid; grid-template-columns: 1fr 5.5rem; gap: 0.4rem 1rem; align-items: center }
.capacity label { font-size: 0.875rem }
.capacity #capacity { width: 100%; text-align: end }
.capacity [type="range"] { grid-column: 1 / -1; width: 100% }

.jobs { counter-reset: job }
.jobs:empty { display: none }
.jobs li { display: flex; gap: 0.6rem; margin: 0; padding: 0.45rem 0; border-top: 1px solid var(--border) }
.jobs li::before { content: counter(job); counter-increment: job; min-width: 1rem; color: var(--muted-foreground) }
.jobs b { margin-inline-start: auto; white-space: nowrap }
.payoff { margin: 0; padding: 0.6rem 0.8rem; border-inline-start: 4px solid #e9a23b; border-radius: 4px; background: var(--warning-soft); font-weight: 600 }

/* The packing list */

.paper { padding: clamp(1rem, 3vw, 2.5rem); border-top: 6px solid var(--kraft); border-radius: 4px; box-shadow: 0 6px 24px #0000000f }
.paper h2 { font-size: 1.6rem }
.paper h3 { margin: 1rem 0 0 }
.facts { display: flex; flex-wrap: wrap; gap: 0.5rem 3rem; margin: 0 0 0.5rem }
.facts dt { font-size: 0.8rem }
.facts dd { margin: 0; font-weight: 600; overflow-wrap: anywhere }

@page { size: A4 landscape; margin: 12mm }

@media print {
  body { background: none }
  .top-bar, .step-bar, .tools, .records, .panel button, .capacity, .unsaved { display: none }
  .desk, .panels { display: block; max-width: none; padding: 0 }
  .paper { display: block; padding: 0; border: 0; box-shadow: none }
  .paper h3 { break-after: avoid }

  /* The type shrinks with the number of sizes, so that no column runs off the sheet. */
  .paper .sheet :is(th, td) { height: 2em; padding: 0 0.35em; font-size: min(9.5pt, 170pt / var(--columns)) }
  .paper .sheet td { white-space: normal }
}

@import "stet/look";
@palette { color: #58b7c4; gray: cool }

html, body { margin: 0; height: 100%; overflow: hidden; background: #030a12; }
canvas { position: fixed; inset: 0; width: 100%; height: 100%; touch-action: none; user-select: none; -webkit-user-select: none; }
.no-gpu { position: fixed; inset: 45% 1rem auto; text-align: center; }
.overlay { position: fixed; inset: 0; width: 100%; height: 100%; pointer-events: none; }
.arrow { fill: none; stroke: #9fe8dc; stroke-width: 2; stroke-linecap: round; stroke-linejoin: round; }
.arrow line { stroke-dasharray: 1 7; }
.trail { fill: none; stroke: #f1ead8; stroke-width: 2; }
.trail .ring { stroke: white; filter: drop-shadow(0 0 1px #020a14) drop-shadow(0 0 2px #020a14); }
.trail .path { vector-effect: non-scaling-stroke; stroke-opacity: 0.75; stroke-linejoin: round; }
.trail .origin { fill: var(--swatch); }

/* The instruments float over the water, and the gaps between them let the pointer through. */
:root { --font-size: 14px; --radius: 10px; }
main { position: fixed; inset: 0; display: flex; flex-direction: column; gap: 8px; width: auto; max-width: none; margin: 0; padding: 12px 8px; }
.glass { background: rgb(4 14 24 / 72%); border: 1px solid rgb(160 210 230 / 13%); border-radius: 14px; pointer-events: auto; }
.dock { position: relative; margin-top: auto; display: flex; flex-wrap: wrap; justify-content: center; gap: 6px 8px; pointer-events: none; }
.dock > .glass { display: flex; flex-wrap: wrap; justify-content: center; align-items: center; gap: 4px; padding: 4px; }
.dock .pair { display: flex; gap: inherit; }
.dock .segmented { background: rgb(160 210 230 / 8%); }
.dock [aria-pressed=true] { background: rgb(111 232 207 / 22%); color: #e8fffa; }
.compass { display: grid; place-items: center; width: 32px; height: 32px; border: 1px solid #4fd8bd80; border-radius: 50%; color: #6fe8cf; }
.compass > span { display: grid; font-size: 20px; }

.heading { position: fixed; top: 16px; left: 20px; max-width: min(31rem, 100vw - 40px); pointer-events: none; text-shadow: 0 1px 8px #020a14, 0 0 2px #020a14; }
.heading::before { content: ""; position: absolute; inset: -60px -120px -70px -120px; z-index: -1; background: radial-gradient(closest-side, rgb(3 10 18 / 65%) 35%, transparent); }
.heading h1 { margin: 0; font: 400 1.75rem/1.2 Georgia, "Times New Roman", serif; letter-spacing: 0.01em; color: #f1ead8; }
.heading > p { margin: 2px 0 0; font: italic 1.05rem/1.35 Georgia, "Times New Roman", serif; color: #c4dde2; }
.heading .hint { margin-top: 6px; font: 0.8rem/1.4 var(--font-sans); color: #8fadba; }

/* The books take the height that the controls leave, and scroll if that's too little. */
.books { position: relative; align-self: end; min-height: 0; overflow-y: auto; margin: 0 4px 0 0; width: 216px; padding: 8px 12px; font-size: 12px; line-height: 1.45; font-variant-numeric: tabular-nums; }
.books summary { display: flex; flex-wrap: wrap; justify-content: space-between; gap: 4px; padding: 0; font-size: inherit; }
.books dl, .books ul { display: block; margin: 8px 0 0; padding: 0; list-style: none; }
.books dl div, .books li { display: flex; flex-wrap: wrap; align-items: center; margin: 0; }
.books dd, .books .feeding { margin: 0 0 0 auto; }
.books dt { color: #a9c0ca; font-size: inherit; font-weight: normal; }
.books .total, .books ul, .gambles { margin-top: 5px; padding-top: 5px; border-top: 1px solid rgb(160 210 230 / 16%); }
.books .name::first-letter { text-transform: uppercase; }
.books small { width: 100%; padding-left: 14px; font-size: 10.5px; color: #8fa8b4; }
.bar { display: flex; order: 1; gap: 1px; width: 100%; height: 6px; border-radius: 3px; overflow: hidden; }
.bar > span { background: var(--swatch); }
.swatched::before { content: ""; width: 8px; height: 8px; margin-right: 6px; border-radius: 50%; background: var(--swatch); }
.of-hide { --swatch: #7f95bd; }
.of-flesh { --swatch: #b85c62; }
.of-bone { --swatch: #e6dcc0; }
.of-animals { --swatch: #6fe8cf; }
.of-spent { --swatch: transparent; }
.of-hagfish { --swatch: #c9a3dc; --smell: #59edce; }
.of-amphipod { --swatch: #f3bb62; --smell: #ffbc61; }
.of-worm { --swatch: #f0404a; --smell: #c46fe1; }

/* The books widen for the table of gambles. */
.books[open]:has(.gambles[open]) { width: min(304px, 100%); }
.gambles { padding-bottom: 0; border-bottom: 0; }
.gambles table { font-size: 11px; }
.gambles :is(th, td) { height: auto; padding: 3px 0 3px 6px; background: none; font-size: inherit; line-height: 1.25; }
.gambles :is(th, td):first-child { padding-left: 0; }
.gambles th, .gambles th *, .gambles .group { white-space: normal; vertical-align: bottom; }
.gambles .group::first-letter { text-transform: uppercase; }
.odds { display: grid; grid-template-columns: 1fr 2.8em; align-items: center; text-align: right; }
.gambles p { margin: 5px 0 0; font-size: 11px; color: #a9c0ca; }
.gambles .cautions { display: flex; flex-wrap: wrap; justify-content: space-between; margin: 0; color: inherit; }
.cautions span::before { display: inline-block; margin-right: 3px; }

.crosshair { --hair: linear-gradient(#e8fffa, #e8fffa) center no-repeat; position: fixed; z-index: 1; width: 22px; height: 22px; translate: -50% -50%; background: var(--hair), var(--hair); background-size: 100% 2px, 2px 100%; filter: drop-shadow(0 0 2px #020a14); pointer-events: none; }
.magnifier { position: fixed; width: 30px; height: 30px; translate: -50% -50%; border: 1.5px solid var(--swatch); border-radius: 50%; pointer-events: none; }
.magnifier .floating-panel { width: auto; min-width: 0; max-height: none; padding: 0; border: 0; background: none; box-shadow: none; animation: none; transition: none; pointer-events: none; }
/* page/card_spot.stet gives this card its width, and its `card_space` has to allow for its height. */
.note { padding: 7px 10px; border: 1px solid rgb(160 210 230 / 13%); border-radius: 10px; background: #040e18; font-size: 12px; font-variant-numeric: tabular-nums; }
:is(.note, .followed) strong { color: var(--swatch); }
:is(.note, .followed) p { display: flex; justify-content: space-between; margin: 2px 0; color: #c4dde2; }
.gauge { position: relative; height: 4px; margin: 3px 0; background: rgb(160 210 230 / 18%); }
.gauge > div { height: 100%; background: var(--swatch); }
.gauge > .notch { position: absolute; top: -3px; width: 2px; height: 10px; background: white; }

/* The followed animal's card takes the hint's place, and leaves the middle of the view clear. */
.heading:has(.followed) .hint { display: none; }
.followed { display: grid; grid-template-columns: 1fr 1fr; gap: 12px; box-sizing: border-box; width: min(344px, 100vw - 16px); margin: 8px 0 0; padding: 7px 10px; background: rgb(4 14 24 / 84%); font-size: 12px; line-height: 1.3; font-variant-numeric: tabular-nums; text-shadow: none; }
.followed p { white-space: nowrap; }
.followed .account { color: #c4dde2; }
.followed .account strong, .verdicts b { color: var(--verdict, #f1ead8); }
.verdict-paid { --verdict: #6fe8cf; }
.verdict-lost { --verdict: #f3bb62; }
.verdict-starved { --verdict: #ff8f8f; }
.followed p.aside { border-top: 1px solid rgb(160 210 230 / 16%); }
.followed p.gain { color: white; font-weight: bold; }

/* Only the guide's pages scroll, so its footer stays in view. */
.guide { display: flex; flex-direction: column; width: min(36rem, 100vw - 24px); padding: 0; overflow: hidden; background: #07141f; }
.guide .pages { min-height: 0; padding: 20px 24px 12px; overflow-y: auto; }
.guide .pages > * + * { margin-top: 12px; }
.guide h3 { font: 400 1.15rem Georgia, "Times New Roman", serif; }
.guide .smell { color: var(--smell); text-decoration: underline wavy; text-underline-offset: 3px; white-space: nowrap; }
.guide .swatched b { color: var(--swatch); }
.guide h2 { outline: none; font: 400 1.5rem Georgia, "Times New Roman", serif; }
.guide ul { padding: 0; list-style: none; }
.guide li::before { display: inline-block; }
.guide .shortcuts { display: block; columns: 15rem; column-gap: 2rem; }
.guide .shortcuts > * { break-inside: avoid; }
.guide footer { display: flex; flex-wrap: nowrap; align-items: center; justify-content: space-between; gap: 12px; margin: 0; padding: 10px 14px; border-top: 1px solid rgb(160 210 230 / 16%); }
.guide footer button { flex: none; }
.guide p { color: inherit; }

/* The rest depends on the window. Each kind of window has one block, and a later block wins. */

/* A large window shows up to three notices between the books and the controls, or else clear of the guide's footer. */
@media (width >= 760px) and (height >= 800px) {
  .toasts { --toasts-inset: auto 1rem 9rem auto; }
  .guide .toasts { --toasts-inset: 1rem auto auto 1rem; }
}

/* In any other, just the newest shows, in the title's place. */
@media (width < 760px) or (height < 800px) {
  .toasts { --toasts-inset: 4px auto auto 8px; width: min(356px, 100vw - 16px); padding: 0; }
  .toast { min-height: 0; margin: 0; padding: 2px 4px 2px 10px; font-size: 12px; line-height: 1.25; }
  .toast:not(:first-child) { display: none; }
  .toast .toast-dismiss { height: 24px; min-height: 0; margin: 0; }
  main:has(.toast) h1 { visibility: hidden; }
}

/* In a short window, the followed animal's card takes the title's place, and a notice takes the story's. */
@media (height < 520px) {
  main:has(.followed) { gap: 4px; padding-block: 4px; }
  main:has(.followed) .books:not([open]) { padding-block: 2px; }
  main:has(.followed) .toasts { --toasts-inset: 0 auto auto 8px; }
  main:has(.followed) .toast { padding-block: 0; font-size: 11px; line-height: 1.15; }
  .heading:has(.followed) { top: 4px; }
  .heading:has(.followed) h1 { display: none; }
  .heading:has(.followed) > p { font-size: 0.9rem; }
  .followed { margin-top: 3px; padding-block: 3px; font-size: 11px; line-height: 1.15; }
  .followed p { margin: 0; }
}

/* In a wide window, a button grows to hold its caption. */
@media (width >= 760px) {
  .dock .icon:has(.caption) { width: auto; aspect-ratio: auto; padding-inline: 8px; gap: 6px; }
}

/* Take back is just an icon where its caption would cost the controls another row. */
@media (width < 900px) {
  .dock .caption.wide { display: none; }
  .dock .segmented button, .dock .primary { padding-inline: 7px; }
}

/* On a phone, the books sit on the controls. Open, they stop short of a notice or the followed animal's card. */
@media (width < 760px) {
  main:has(.toast):not(:has(.followed)) { padding-top: 44px; }
  .heading { top: 10px; left: 12px; }
  .heading:has(.followed) { position: relative; inset: auto; max-width: none; }
  .heading h1 { font-size: 1.35rem; }
  .books { margin: auto 0 0; }
  .dock { margin-top: 0; }
  .dock .caption { display: none; }
}

/* On a small phone the controls are smaller, so that they take two rows at most. */
@media (width < 380px) or ((width < 760px) and (height < 640px)) {
  .dock { gap: 4px; }
  .dock > .glass { gap: 0; padding: 2px; }
  .dock button, .dock .segmented button { height: 30px; min-height: 0; padding-inline: 6px; font-size: 12px; }
  .dock .icon { width: 32px; min-width: 0; height: 30px; padding: 0; }
  .compass { width: 30px; height: 30px; }
  .dock .segmented { margin-right: 3px; }
}

/* On the very narrowest, "Lower a whale" has no icon. */
@media (width < 340px) {
  .dock .primary svg { display: none; }
}

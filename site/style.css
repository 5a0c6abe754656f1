@import "stet/look";

/* The green of a footpath sign, on the warm gray of a paper map. */
@palette { color: #1f5c3d; gray: warm }

:root {
  --font-heading: "Iowan Old Style", "Palatino Linotype", Palatino, Georgia, "Liberation Serif", serif;
  --font-size: 1rem;
  --radius: 0.6rem;
  --signpost: #17402c;
  --highlighter: #ffd84d;
}

h1, h2, .counts a, dialog.confirm { overflow-wrap: anywhere }  /* A place name can be wider than a phone. */
h1 { font-size: 2.1rem; line-height: 1.15 }
h2 { font-size: 1.4rem }
.brand { font-family: var(--font-heading); font-size: 1.4rem }
.short-form { max-width: 28rem }
.columns { align-items: start }

.account-link { color: inherit; text-decoration: none; line-height: 1.2; flex-wrap: nowrap }
.account-name { max-width: 9rem; overflow: hidden; text-overflow: ellipsis; white-space: nowrap }
@media (40rem < width < 62rem) { .account-name { display: none } }  /* The links need the room. */
.account-link small { display: block; color: var(--muted-foreground) }

.grow { flex: 1 1 12rem; min-width: 0 }
.back-link { display: inline-flex; align-items: center; gap: 0.4rem; width: fit-content; text-decoration: none }
.quotation { font: 1.15rem / 1.45 var(--font-heading); overflow-wrap: anywhere }
.place-name { font: 700 1.4rem / 1.2 var(--font-heading); overflow-wrap: anywhere }
.spoken { font-weight: 600; overflow-wrap: anywhere }
.spoken mark { padding: 0 0.15em; border-radius: 0.2em; background: var(--highlighter); color: #000; font-weight: 800 }
.spoken.huge { font-size: clamp(2.4rem, 6vw, 3.6rem); line-height: 1.25; letter-spacing: -0.01em }

/* A form's error is scrolled to the window's foot, where a warning about the signal or a phone's
   links would cover it. */
:root:has(.form-error) { --notices-inset: 0.5rem auto }
#notices { inset-block: var(--notices-inset, revert-layer) }
.form-error, .field-error { scroll-margin-bottom: 4.5rem }

/* A list whose rows are links */
.tiles { display: grid; gap: 0.6rem; padding: 0; list-style: none }
.tile {
  display: flex; flex-wrap: wrap; align-items: center; gap: 0.5rem 1.25rem; padding: 0.9rem 1.25rem;
  border: 1px solid var(--border); border-radius: var(--radius);
  background: var(--card); color: inherit; text-decoration: none;
}
.tile h2 { margin: 0; font: 700 1.3rem / 1.2 var(--font-heading) }
.tile:hover { border-color: var(--primary) }

/* Requests */
.request-row .place-name { display: block }
.request-row .spoken { font-size: 1.4rem }
.request-row > .grow:first-child { flex-basis: 10rem }
.request-status { min-width: 9rem }
.heard > .row { align-items: baseline }
.heard > *, .heard h1, aside.stack > * { margin: 0 }
.heard p { overflow-wrap: anywhere }
aside.stack h2 { font-size: 1.05rem }
aside.stack h2:not(:first-child) { margin-top: 1rem }
.columns:has(> aside) { --gap: 2rem }
.columns:has(> aside) > * { --gap: 1rem }
.history { padding: 0; list-style: none }
.history li { position: relative; margin: 0 0 0 0.3rem; padding: 0 0 1rem 1.1rem; border-left: 2px solid var(--border); overflow-wrap: anywhere }
.history li:last-child { border-color: transparent }
.history li::before { content: ""; position: absolute; top: 0; left: -0.4rem; width: 0.7rem; height: 0.7rem; border-radius: 50%; background: var(--primary) }
.history p { margin: 0; translate: 0 -0.4rem }
.history small { display: block; margin-top: -0.4rem }

.requests-yours .tile { border-left: 5px solid var(--primary) }
.badge.count { background: var(--highlighter); color: #000; font-weight: 700 }
.objection { padding: 1rem 1.25rem; border-radius: var(--radius); background: var(--highlighter); color: #000; overflow-wrap: anywhere }
.objection p { margin: 0 }
.objection strong { font-size: 1.4em; line-height: 1.25 }
.decision { border-color: var(--primary) }
:is(.decision, .cost) > *, .decision h2 { margin: 0 }
.decision .row button { min-height: 2.75rem; padding-inline: 1.25rem }

/* What a request costs. The three kinds of line differ in pattern as well as in color. */
.blocks { display: flex; gap: 3px; height: 1.5rem }
.blocks span { flex: 1; min-width: 0 }
.blocks span, .legend li::before { border: 1px dashed var(--muted-foreground); border-radius: 3px }
.blocks .retake, .legend .retake::before { border: 0; background: repeating-linear-gradient(135deg, #c2410c 0 5px, #ea7a3c 5px 8px) }
.blocks .good, .legend .good::before { border: 0; background: var(--primary) }
.legend { display: flex; flex-wrap: wrap; gap: 0.25rem 1.5rem; padding: 0; list-style: none }
.legend li { display: flex; align-items: center; gap: 0.4rem; margin: 0 }
.legend li::before { content: ""; width: 0.9rem; height: 0.9rem }
.cost .columns { --gap: 1rem 2rem; --column-width: 15rem }
.cost h3 { margin: 0 0 0.25rem; font-size: 0.95rem; color: var(--muted-foreground) }
.counts { margin: 0; padding: 0; list-style: none }
.counts li { display: flex; justify-content: space-between; gap: 1rem; margin: 0; padding-block: 0.35rem; border-top: 1px solid var(--border) }
.counts li > :last-child { white-space: nowrap }

/* Chapters */
.chapter-number { min-width: 1.5rem; font: 700 1.9rem / 1 var(--font-heading); color: var(--primary-text) }
.chapter-progress { display: grid; gap: 0.25rem; width: 10rem; margin-inline-start: auto; color: var(--muted-foreground) }
.script { padding: 0; list-style: none }
.script > li { display: flex; flex-wrap: wrap; align-items: baseline; gap: 0.4rem 1rem; padding-block: 0.9rem; border-top: 1px solid var(--border) }
.script .page { min-width: 3.2rem; font-variant-numeric: tabular-nums }
.script > li, .script .quotation { margin: 0 }
.script .spoken { font-size: 1.25rem; line-height: 1.7 }
.script .dropped { margin: 0 0 0.3rem }
.line-actions { align-self: center; margin-inline-start: auto }
.line-actions .status { min-width: 8.5rem; order: 1 }
.retakes h2 { margin: 0; font: 700 1.4rem / 1.2 var(--font-heading) }
.retakes h2 a { color: inherit; text-decoration: none }
.retakes h2 a:hover { text-decoration: underline }
.retakes .script { margin: 0.9rem 0 -0.9rem }

/* The narrator's question */
.how-read { width: 30rem }
.how-read ul { margin: 0; padding: 0; list-style: none }
.how-read li { display: grid; gap: 0.4rem; margin: 0; padding-block: 0.9rem; border-top: 1px solid var(--border) }
.how-read :is(h2, p) { margin: 0 }
.how-read .spoken { font-size: 1.25rem }
.how-read button[aria-pressed=true] { border-color: #000; background: var(--highlighter); color: #000; font-weight: 700 }

/* Editing the book */
.book-editor > * { gap: 0.75rem }
.book-editor > * > :not(dialog) { margin: 0 }
.book-editor h2:not(:first-child) { margin-top: 1rem }
.book-editor .chapter-number { align-self: center; font-size: 1.4rem }
.book-editor input { width: 100% }
.book-editor select { width: auto }
.book-editor .list > li > div { flex-basis: 6rem }  /* Leaves a phone room for both buttons. */
.place-buttons { display: flex; margin-inline-start: auto }
.correction { flex: 1; min-width: 0; overflow-wrap: anywhere }
.correction small { overflow: visible; white-space: normal }  /* A list would cut a field's message short. */
.correction .field-error { color: var(--destructive) }

details.card form { max-width: 32rem; padding-block: 0.5rem }

/* A chapter's text, and what saving would do */
.chapter-text { max-width: 50rem }
.chapter-text textarea { height: 55dvh; field-sizing: fixed; font: 1.1rem / 1.5 var(--font-heading) }
.chapter-text .field-error { overflow-wrap: anywhere }
.preview { width: 50rem; overflow-wrap: anywhere }
.preview form { display: flex; flex-direction: column; max-width: none; max-height: 80dvh }
.preview :is(h2, h3, p) { margin: 0 }
.preview-lines { display: grid; gap: 0.4rem; overflow-y: auto }
.preview .script { margin: 0 }
.preview .page { min-width: 7rem }

/* The pronunciation list */
.name-search { width: 18rem; max-width: 100% }
.name-table td { vertical-align: middle }
.name-table .spoken { font-size: 1.4rem; line-height: 1.4; white-space: normal }
.name-table .badge { text-decoration: none }
.unsettled { display: grid; grid-template-columns: repeat(auto-fill, minmax(min(11rem, 45%), 1fr)); gap: 0.6rem; padding: 0; list-style: none }
.unsettled li { display: grid; align-content: start; margin: 0; padding: 0.6rem 0.9rem; border: 1px dashed var(--input); border-radius: var(--radius); overflow-wrap: anywhere }

/* Signing in */
.welcome { display: grid; grid-template-columns: repeat(auto-fit, minmax(min(26rem, 100%), 1fr)); min-height: 100dvh }
.welcome > section { display: flex; flex-direction: column; justify-content: center; gap: 1rem; padding: clamp(1.25rem, 5vw, 5rem) }
.welcome > section:first-child { background: var(--signpost); color: #fff; font-size: 1.1rem }
.welcome .brand { display: flex; align-items: center; gap: 0.5rem; color: var(--highlighter) }
.welcome-pitch { font: 700 clamp(1.7rem, 4vw, 3.2rem) / 1.1 var(--font-heading) }
.sign-in { width: 100%; max-width: 24rem; margin-inline: auto }
.signed-out { visibility: hidden }
.sign-in-again { width: 26rem; border: 0; background: none; box-shadow: none }
.sign-in-again[open] { display: grid; gap: 1rem }
.sign-in-again > .row { order: -1 }
.sign-in-again::backdrop { background: var(--background) }
fieldset[name=code] { display: contents }

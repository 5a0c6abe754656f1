@import "stet/look";

/* The green of a footpath sign, on the warm gray of a paper map. */
@palette { color: #1f5c3d; gray: warm }

:root {
  --font-heading: "Iowan Old Style", "Palatino Linotype", Palatino, Georgia, "Liberation Serif", serif;
  --font-size: 1rem;
  --radius: 0.6rem;
  --signpost: #17402c;
  --highlighter: #ffd84d;
}

h1 { font-size: 2.1rem; line-height: 1.15 }
h2 { font-size: 1.4rem }
.brand { font-family: var(--font-heading); font-size: 1.4rem }
.short-form { max-width: 28rem }
.columns { align-items: start }

.account-link { color: inherit; text-decoration: none; line-height: 1.2; flex-wrap: nowrap }
.account-link small { display: block; color: var(--muted-foreground) }

.grow { flex: 1 1 12rem; min-width: 0 }
.back-link { display: inline-flex; align-items: center; gap: 0.4rem; width: fit-content; text-decoration: none }
.quotation { font: 1.15rem / 1.45 var(--font-heading); overflow-wrap: anywhere }
.place-name { font: 700 1.4rem / 1.2 var(--font-heading); overflow-wrap: anywhere }
.spoken { font-weight: 600; overflow-wrap: anywhere }
.spoken mark { padding: 0 0.15em; border-radius: 0.2em; background: var(--highlighter); color: #000; font-weight: 800 }
.spoken.huge { font-size: clamp(2.4rem, 6vw, 3.6rem); line-height: 1.25; letter-spacing: -0.01em }

/* A list whose rows are links */
.tiles { display: grid; gap: 0.6rem; padding: 0; list-style: none }
.tile {
  display: flex; flex-wrap: wrap; align-items: center; gap: 0.5rem 1.25rem; padding: 0.9rem 1.25rem;
  border: 1px solid var(--border); border-radius: var(--radius);
  background: var(--card); color: inherit; text-decoration: none;
}
.tile h2 { margin: 0; font: 700 1.3rem / 1.2 var(--font-heading) }
.tile:hover { border-color: var(--primary) }

/* Requests */
.request-row .place-name { display: block }
.request-row .spoken { font-size: 1.4rem }
.request-status { min-width: 9rem }
.heard { padding: clamp(1rem, 3vw, 2rem) }
.heard > .row { align-items: baseline }
.heard > *, .heard h1, aside.stack > * { margin: 0 }
.heard p { overflow-wrap: anywhere }
aside.stack h2 { font-size: 1.05rem }
aside.stack h2:not(:first-child) { margin-top: 1rem }
.columns:has(> aside) { --gap: 2rem }
.columns:has(> aside) > * { --gap: 1rem }
.history { padding: 0; list-style: none }
.history li { position: relative; margin: 0 0 0 0.3rem; padding: 0 0 1rem 1.1rem; border-left: 2px solid var(--border); overflow-wrap: anywhere }
.history li:last-child { border-color: transparent }
.history li::before { content: ""; position: absolute; top: 0; left: -0.4rem; width: 0.7rem; height: 0.7rem; border-radius: 50%; background: var(--primary) }
.history p { margin: 0; translate: 0 -0.4rem }
.history small { display: block; margin-top: -0.4rem }

/* Chapters */
.chapter-number { min-width: 1.5rem; font: 700 1.9rem / 1 var(--font-heading); color: var(--primary-text) }
.chapter-progress { display: grid; gap: 0.25rem; width: 10rem; color: var(--muted-foreground) }
.script { padding: 0; list-style: none }
.script > li { display: flex; flex-wrap: wrap; align-items: baseline; gap: 0.4rem 1rem; padding-block: 0.9rem; border-top: 1px solid var(--border) }
.script .page { min-width: 3.2rem; font-variant-numeric: tabular-nums }

/* Signing in */
.welcome { display: grid; grid-template-columns: repeat(auto-fit, minmax(min(26rem, 100%), 1fr)); min-height: 100dvh }
.welcome > section { display: flex; flex-direction: column; justify-content: center; gap: 1rem; padding: clamp(1.25rem, 5vw, 5rem) }
.welcome > section:first-child { background: var(--signpost); color: #fff; font-size: 1.1rem }
.welcome .brand { display: flex; align-items: center; gap: 0.5rem; color: var(--highlighter) }
.welcome-pitch { font: 700 clamp(1.7rem, 4vw, 3.2rem) / 1.1 var(--font-heading) }
.sign-in { width: 100%; max-width: 24rem; margin-inline: auto }
.signed-out { visibility: hidden }
.sign-in-again { width: 26rem; border: 0; background: none; box-shadow: none }
.sign-in-again[open] { display: grid; gap: 1rem }
.sign-in-again > .row { order: -1 }
.sign-in-again::backdrop { background: var(--background) }
fieldset[name=code] { display: contents }

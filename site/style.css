@import "stet/look";

/* The green of a footpath sign, on the warm gray of a paper map. */
@palette { color: #1f5c3d; gray: warm }

:root {
  --font-heading: "Iowan Old Style", "Palatino Linotype", Palatino, Georgia, "Liberation Serif", serif;
  --font-size: 1rem;
  --radius: 0.6rem;
  --signpost: #17402c;
  --highlighter: #ffd84d;
}

h1 { font-size: 2.1rem; line-height: 1.15 }
h2 { font-size: 1.4rem }
.brand { font-family: var(--font-heading); font-size: 1.4rem }
.short-form { max-width: 28rem }
.columns { align-items: start }

.account-link { color: inherit; text-decoration: none; line-height: 1.2; flex-wrap: nowrap }
.account-link small { display: block; color: var(--muted-foreground) }

/* Signing in */
.welcome { display: grid; grid-template-columns: repeat(auto-fit, minmax(min(26rem, 100%), 1fr)); min-height: 100dvh }
.welcome > section { display: flex; flex-direction: column; justify-content: center; gap: 1rem; padding: clamp(1.25rem, 5vw, 5rem) }
.welcome > section:first-child { background: var(--signpost); color: #fff; font-size: 1.1rem }
.welcome .brand { display: flex; align-items: center; gap: 0.5rem; color: var(--highlighter) }
.welcome-pitch { font: 700 clamp(1.7rem, 4vw, 3.2rem) / 1.1 var(--font-heading) }
.sign-in { width: 100%; max-width: 24rem; margin-inline: auto }
.signed-out { visibility: hidden }
.sign-in-again { width: 26rem; border: 0; background: none; box-shadow: none }
.sign-in-again[open] { display: grid; gap: 1rem }
.sign-in-again > .row { order: -1 }
.sign-in-again::backdrop { background: var(--background) }
fieldset[name=code] { display: contents }

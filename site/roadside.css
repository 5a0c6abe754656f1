/* A researcher reads these screens in full sun, with one thumb. So they're black on white whatever
   the phone's theme, with no gray text, thick edges and large targets. */
:root:has(.sunlight) {
  color-scheme: light;
  --font-size: 1.25rem;
  --background: #fff;
  --foreground: #000;
  --muted-foreground: #1c1c1c;
  --border: #000;
  --input: #000;
  --primary-text: #000;
  --dialog-button-height: 3.5rem;
}

.confirm-buttons button { min-height: var(--dialog-button-height, 2.25rem) }

.sunlight .badge:not(.count) { border: 2px solid #000; color: #000; font-size: 1.1rem; font-weight: 700 }
.sunlight .back-link { font-weight: 700 }
.sunlight .quotation { font-size: 1.35rem }
.sunlight > header nav a { color: #000; font-size: 1rem; font-weight: 700 }
.sunlight > header nav a[aria-current] { text-decoration: underline 3px; text-underline-offset: 0.25em }

.roadside { width: 100%; max-width: 34rem; margin-inline: auto; font-size: 1.3rem; font-weight: 600 }
.roadside h1 { font: 800 2.3rem / 1.1 var(--font-sans) }
.roadside h2 { margin: 0.75rem 0 0; font-size: 1.3rem; font-weight: 800 }
.roadside input { width: 100%; min-height: 3.75rem; border: 3px solid #000; font-size: 1.5rem; font-weight: 700 }
.roadside .tile { flex-wrap: nowrap; min-height: 4.5rem; padding: 0.6rem 1rem; border-width: 3px }
.roadside .tile .place-name { display: block; font-size: 1.8rem }
.roadside :is(.choices-unsent, .choices-returned) .tile, .roadside .notice { background: var(--highlighter) }
.roadside .notice { padding: 0.75rem 1rem; border: 3px solid #000; border-radius: var(--radius); overflow-wrap: anywhere }
.roadside :is(button, .button) {
  height: auto; min-height: 4rem; padding: 0.5rem 1.25rem; border: 3px solid #000;
  background: #fff; color: #000; font-size: 1.4rem; font-weight: 800; white-space: normal; overflow-wrap: anywhere;
}
.roadside :is(button, .button).primary { background: var(--signpost); color: #fff }
.roadside button[aria-pressed=true] { background: var(--highlighter) }
.roadside button:disabled { border-style: dashed; background: #fff; color: #444; opacity: 1 }
.roadside button.primary:disabled { background: #fff; color: #444 }

.signal-notice { padding: 0.5rem 1rem; background: #000; color: #fff; font-size: 1.1rem }
.roadside .signal-notice button { min-height: 2.75rem; padding-block: 0; font-size: 1.1rem }
.signal-notice:empty, .notice:empty { display: none }

.interview { display: flex; flex-direction: column; align-items: stretch; gap: 1rem; min-height: 100dvh; padding: 1rem 1rem 0 }
.interview > * { margin: 0; align-self: stretch }
.interview p { overflow-wrap: anywhere }
.interview > header { display: grid; grid-template-columns: 1fr auto; align-items: baseline; gap: 0.4rem 1rem }
.interview > header .place-name { font-size: 2rem }
.interview > header progress { grid-column: 1 / -1; width: 100%; margin: 0 }
.interview > header p { margin: 0 }
.interview .stack > button { width: 100% }
.interview input { min-height: 4.5rem; padding-inline: 1rem; font-size: 1.9rem }
.interview .problem { color: #8a0000; font-weight: 800 }
.interview .sent-mark { width: 5rem; height: 5rem; margin-top: 12vh; color: var(--signpost) }

/* The buttons stay under the thumb, with any answer to a press just above them. */
.interview > footer { order: 1; position: sticky; bottom: 0; display: flex; flex-wrap: wrap; gap: 0.5rem 0.75rem; margin-top: auto; padding-block: 0.75rem 1rem; background: #fff }
.interview > footer > :is(.notice, .signal-notice) { flex: 1 0 100%; margin: 0 }
.interview > footer > .refusal { border: 6px solid #8a0000; background: #fff }
.interview > footer .primary { flex: 1; white-space: nowrap }

.choices-unsent li { display: grid; gap: 0.4rem; overflow-wrap: anywhere }
.roadside .choices-unsent button { justify-self: end; min-height: 3rem; padding-block: 0; font-size: 1.2rem }

/* A kept draft's last button would discard it at one stray tap. Her list does that, after asking.
   If it's in doubt whether the draft arrived, the buttons ask her which, and have to stay. */
.roadside:not(.in-doubt) .draft > button:not(:has(+ button)) { display: none }

.owner-buttons { max-width: none }
.owner-buttons > * { width: 100% }

.syllables { display: grid; gap: 0.6rem }
.roadside .syllables button { min-height: 5rem; font-size: 2.4rem }
.roadside .syllables button[aria-pressed=true] { border-width: 6px; text-transform: uppercase }

@media (min-width: 48rem) { .interview { min-height: min(100dvh, 42rem) } }

@import "stet/look";

/* Plum on paper, since red, blue and green would each look like a party's color. */
@palette { color: #63388f; gray: warm }

:root {
  --font-heading: "Iowan Old Style", Charter, "Bitstream Charter", Georgia, serif;
  --font-size: 1rem;
  --radius: 0.625rem;
}

h1 { font-size: clamp(1.6rem, 4vw, 2.1rem) }
h1, h2, h3, p, q { overflow-wrap: anywhere }
.short-form { max-width: 32rem }
.list small { white-space: normal; overflow-wrap: anywhere }

/* The card that a screen is about: a statement to answer, or a result. */
.feature { padding: clamp(1.1rem, 4vw, 2.25rem); border-top: 4px solid var(--primary) }
.feature h2 { margin: 0; font-family: var(--font-heading); font-size: clamp(1.6rem, 3.5vw, 2.3rem); line-height: 1.15 }

.sign-in { width: 100%; max-width: 24rem; margin-inline: auto }
.signed-out { visibility: hidden }
.sign-in-again { width: 26rem; border: 0; background: none; box-shadow: none }
.sign-in-again[open] { display: grid; gap: 1rem }
.sign-in-again > .row { order: -1 }
.sign-in-again::backdrop { background: var(--background) }
fieldset[name=code] { display: contents }

.with-aside { display: grid; grid-template-columns: minmax(0, 1fr); gap: 2rem; align-items: start; margin-top: 1.5rem }
@media (min-width: 56rem) {
  .with-aside { grid-template-columns: minmax(0, 1fr) 21rem; column-gap: 2.5rem }
}

/* Statements, and what people say about them. */
.topic { margin-block: 0 0.15rem; font-size: 0.75rem; font-weight: 700; letter-spacing: 0.06em; text-transform: uppercase; color: var(--primary-text) }
.statement-text { margin: 0; font-weight: 500 }
.statements > li { flex-wrap: wrap; padding-block: 1rem }
.statements > li > :first-child { flex: 1 1 16rem }
.statements .below { flex-basis: 100%; font-size: 0.9rem }
.segmented.picker { flex: none }
.picker .chosen { background: var(--primary); color: var(--primary-foreground) }
q { font-family: var(--font-heading); font-style: italic; color: var(--muted-foreground) }

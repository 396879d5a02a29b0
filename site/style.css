@import "stet/look";

/* Plum on paper, since red, blue and green would each look like a party's color. */
@palette { color: #63388f; gray: warm }

:root {
  --font-heading: "Iowan Old Style", Charter, "Bitstream Charter", Georgia, serif;
  --font-size: 1rem;
  --radius: 0.625rem;
}

.shell > main { max-width: 70rem }
h1 { font-size: clamp(1.6rem, 4vw, 2.1rem) }
h1, h2, h3, p, q { overflow-wrap: anywhere }
.short-form { max-width: 32rem }

.sign-in { width: 100%; max-width: 24rem; margin-inline: auto }
.signed-out { visibility: hidden }
.sign-in-again { width: 26rem; border: 0; background: none; box-shadow: none }
.sign-in-again[open] { display: grid; gap: 1rem }
.sign-in-again > .row { order: -1 }
.sign-in-again::backdrop { background: var(--background) }
fieldset[name=code] { display: contents }

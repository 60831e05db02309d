@import "stet/look";

/* Plum ink on warm paper, in type that's large enough to read without glasses. */
@palette { color: #8a3654; gray: warm }

:root {
  --font-size: 17px;
  --spacing: 4.5px;
  --radius: 0.6rem;
  --font-book: "Iowan Old Style", "Palatino Linotype", Palatino, Charter, Georgia, "Liberation Serif", serif;
  --font-heading: var(--font-book);
}

@media screen {
  body { background: light-dark(#faf6ef, var(--background)) }
}

h1 { font-size: 2.3rem; font-weight: 500 }
h2 { font-size: 1.5rem; font-weight: 500 }
h1, h2, h3 { overflow-wrap: anywhere }
.shell > main { max-width: 56rem }
.brand { font-family: var(--font-book); font-size: 1.2rem }
.lead { font-size: 1.2rem; line-height: 1.55; color: var(--muted-foreground) }
input.year { width: 7rem }

/* Signing in */
.welcome { display: grid; grid-template-columns: repeat(auto-fit, minmax(min(20rem, 100%), 1fr)); gap: 3rem; align-items: center; align-content: center; max-width: 62rem; min-height: 100dvh; margin-inline: auto; padding: 2rem 1.25rem }
.welcome h1 { font-size: 3.2rem; line-height: 1.05 }
.welcome > div > svg { width: 3rem; height: 3rem; color: var(--primary-text) }
.sign-in { width: 100%; max-width: 24rem; margin-inline: auto }
.signed-out { visibility: hidden }
.sign-in-again { width: 26rem; border: 0; background: none; box-shadow: none }
.sign-in-again[open] { display: grid; gap: 1rem }
.sign-in-again > .row { order: -1 }
.sign-in-again::backdrop { background: var(--background) }
fieldset[name=code] { display: contents }

/* The family */
.family-link input { flex: 1 1 16rem; width: auto }

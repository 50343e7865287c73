@import "stet/look";

/* Bronze, for the keys of a gangsa. */
@palette { color: #8f5b12; gray: warm }

:root {
  --font-heading: "Iowan Old Style", "Palatino Linotype", Palatino, "Book Antiqua", Georgia, serif;
  --font-size: 15px;
  --radius: 8px;
  --paper: light-dark(#faf6ee, #17140f);
  --bronze: light-dark(#b9862f, #d9aa55);
  --bronze-soft: light-dark(#f4e4bf, #4a3a1c);
  --polos: light-dark(#2b55ab, #8db2ff);
  --sangsih: light-dark(#0b7566, #56cfb8);
  --wrong: light-dark(#c42b21, #ff8a7d);
  --tiring: light-dark(#8f3fb0, #d9a0f2);
  --on-strike: light-dark(#fff, #14110c);
}

html, body { background: var(--paper) }
h1, h2, h3, p { overflow-wrap: anywhere }
h1, h2, h3 { font-family: var(--font-heading) }
h1 { font-size: 2rem }
h2 { font-size: 1.3rem }
h3 { font-size: 1.1rem }
.brand { font-family: var(--font-heading); font-size: 1.15rem }
.brand svg { width: 1.6rem; height: 1.6rem }
.account { display: flex; align-items: center; gap: 0.5rem; color: inherit; text-decoration: none }
.account .wide-only { max-width: 12rem; overflow: hidden; text-overflow: ellipsis; white-space: nowrap }
.back { display: inline-flex; align-items: center; gap: 0.25rem; text-decoration: none }
form.card { max-width: none }
.flow > p:has(> .back) + * { margin-top: 0.25rem }
.empty { border: 1px dashed var(--bronze); border-radius: 12px }
.prose { white-space: pre-wrap; overflow-wrap: anywhere; max-width: 70ch }

/* Whatever is about one of the two parts takes its color from --side. */
.side-polos { --side: var(--polos) }
.side-sangsih { --side: var(--sangsih) }

.sign-in button { width: 100% }
.sign-in { width: 100%; max-width: 24rem; margin-inline: auto }
.signed-out { visibility: hidden }
.sign-in-again { width: 26rem; border: 0; background: none; box-shadow: none }
.sign-in-again[open] { display: grid; gap: 1rem }
.sign-in-again > .row { order: -1 }
.sign-in-again::backdrop { background: var(--background) }
fieldset[name=code] { display: contents }

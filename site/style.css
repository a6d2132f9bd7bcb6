@import "stet/look";

/* Moss green. The build works out the light and dark colors from this one. */
@palette { color: #3f7d3a }

:root {
  --radius: 0.7rem;
  --font-heading: "Iowan Old Style", "Palatino Linotype", Palatino, Georgia, serif;

  --paper: #f6f7ee;
  --moss: #a9cf85;
  --moss-shade: #6fa552;
  --moss-mark: #5f9347;
  --stalk: #9c7a3c;
  --lane: rgb(255 255 255 / 0.38);
  --own-lane: rgb(255 255 255 / 0.75);
  --dawn: #e3efdc;
  --wet: #bfd8ea;
  --wet-ink: #17507f;
  --raindrop: #5f94c0;
  --dry: #fcebb9;
  --dry-ink: #7d4a08;
  --sun: #ffcb47;
}

@media (prefers-color-scheme: dark) {
  :root {
    --paper: #111710;
    --moss: #22401f;
    --moss-shade: #2f5a2c;
    --moss-mark: #56804a;
    --stalk: #7a6436;
    --lane: rgb(255 255 255 / 0.05);
    --own-lane: rgb(255 255 255 / 0.13);
    --dawn: #1d2b2a;
    --wet: #1b3145;
    --wet-ink: #a9d4f7;
    --raindrop: #6ea7d6;
    --dry: #3b3018;
    --dry-ink: #f0c878;
    --sun: #c9972a;
  }
}

/* Each seat's tardigrade has a color, which also marks whatever else is theirs. */
.seat-0 { --skin: #ffb3a0; --outline: #9c4a38 }
.seat-1 { --skin: #a5d3ff; --outline: #35648f }
.seat-2 { --skin: #ffe083; --outline: #8a6a12 }
.seat-3 { --skin: #d5b8ff; --outline: #65459c }
.seat-4 { --skin: #9ff0d8; --outline: #24735c }
.seat-5 { --skin: #ffb8e0; --outline: #9a3d70 }

body, .shell { background: var(--paper) }

/* Any heading or sentence may have someone's name in it, which may be one long word. */
h1, h2, p { overflow-wrap: anywhere }

.brand { font-family: var(--font-heading); font-size: 1.1rem; white-space: nowrap }
.shell > header > .row { flex-wrap: nowrap }

@media (max-width: 30rem) {
  .brand { font-size: 0.95rem }
  .shell > header > .row { gap: 0.1rem }
}

@media (max-width: 22rem) {
  .brand { font-size: 0.85rem }
}

.sign-in { width: 100%; max-width: 24rem; margin-inline: auto }
.signed-out { visibility: hidden }
.sign-in-again { width: 26rem; border: 0; background: none; box-shadow: none }
.sign-in-again[open] { display: grid; gap: 1rem }
.sign-in-again > .row { order: -1 }
.sign-in-again::backdrop { background: var(--background) }
fieldset[name=code] { display: contents }

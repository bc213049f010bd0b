@import "stet/look";

@palette { color: #2f6b34; gray: warm }

:root {
  --radius: 10px;
  --font-size: 15px;
  --font-heading: "Iowan Old Style", "Palatino Linotype", Palatino, Georgia, serif;
  --background: light-dark(#faf7ec, #141811);
  --card: light-dark(#fffefa, #1e241a);
  --ivory: #fff8e3;
  --ivory-edge: #6b5632;
}

/* Each seat has a color, which its dinosaur, its claw and its words share. */
.seat-0 { --seat: #d9662b; --seat-shade: #a4431a }
.seat-1 { --seat: #3389c4; --seat-shade: #1f5f8f }
.seat-2 { --seat: #a15cc0; --seat-shade: #743a91 }
.seat-3 { --seat: #d94f7c; --seat-shade: #a02d55 }

h1, h2, .brand { font-family: var(--font-heading); font-weight: 700 }
.brand { --dinosaur-size: 2.1rem; font-size: 1.15rem }
.poster { --dinosaur-size: 6rem; display: grid; gap: .75rem; justify-items: center; padding: 2rem 1rem; text-align: center }
.poster .row { --gap: 0; justify-content: center }

.sign-in { width: 100%; max-width: 24rem; margin-inline: auto }
.signed-out { visibility: hidden }
.sign-in-again { width: 26rem; border: 0; background: none; box-shadow: none }
.sign-in-again[open] { display: grid; gap: 1rem }
.sign-in-again > .row { order: -1 }
.sign-in-again::backdrop { background: var(--background) }
fieldset[name=code] { display: contents }

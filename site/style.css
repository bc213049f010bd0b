@import "stet/look";

@palette { color: #2f6b34; gray: warm }

:root {
  --radius: 10px;
  --font-size: 15px;
  --font-heading: "Iowan Old Style", "Palatino Linotype", Palatino, Georgia, serif;
  --background: light-dark(#faf7ec, #141811);
  --card: light-dark(#fffefa, #1e241a);
  --sky: light-dark(#d3ebea, #10202b);
  --horizon: light-dark(#f3f3d3, #1a2a22);
  --sun: light-dark(#fff3bd, #2b3d45);
  --near-hill: light-dark(#bcd99a, #22361f);
  --far-hill: light-dark(#cde3ac, #1d2f1d);
  --wood: light-dark(#8a6240, #6b4c32);
  --ivory: #fff8e3;
  --ivory-edge: #6b5632;
}

/* Each player has a color, which their dinosaur, their claw and their words share. */
.color-0 { --player-color: #d9662b; --player-shade: #a4431a }
.color-1 { --player-color: #3389c4; --player-shade: #1f5f8f }
.color-2 { --player-color: #a15cc0; --player-shade: #743a91 }
.color-3 { --player-color: #d94f7c; --player-shade: #a02d55 }

h1, h2, .brand { font-family: var(--font-heading); font-weight: 700 }

/* These may hold someone's name, which can be long and have no spaces. */
hgroup, .poster p, [role=status] { overflow-wrap: anywhere }

.brand { --dinosaur-size: 2.1rem; font-size: 1.15rem }
.panel { display: grid; gap: .6rem; padding: .8rem 1rem }
.panel > * { margin-block: 0 }
.poster { --dinosaur-size: 6rem; display: grid; gap: .75rem; justify-items: center; padding: 2rem 1rem; text-align: center }
.poster > * { margin-block: 0 }
.poster .apology { font-size: 1.3rem }
.poster .row { --gap: 0; justify-content: center }

/* A leaf is green on the tree, gold in the claw and brown in a stomach. Vowels are paler. */
.leaves { display: flex; flex-wrap: wrap; gap: 2px }
.leaf {
  --leaf-color: #2d7437;
  --vowel-color: #b3dc6c;
  --letter-color: white;
  display: grid;
  flex: none;
  place-items: center;
  width: var(--leaf-size);
  height: var(--leaf-size);
  min-height: 0;
  padding: 0;
  border-radius: 52% 12% 52% 12%;
  background: linear-gradient(135deg, rgb(255 255 255 / .1) 50%, transparent 50%) var(--leaf-color);
  box-shadow: 0 1px 2px rgb(0 0 0 / .3);
  color: var(--letter-color);
  font: 700 calc(var(--leaf-size) * .54) / 1 var(--font-sans);
  transition: background-color .15s, opacity .15s;
}
.leaf.vowel { background-color: var(--vowel-color); color: #22290f }
.raked .leaf { --leaf-color: #f0ad22; --vowel-color: #ffe088; --letter-color: #22290f }
.swallowed .leaf { --leaf-color: #85603c; --vowel-color: #e3c9a0 }

.sign-in { width: 100%; max-width: 24rem; margin-inline: auto }
.signed-out { visibility: hidden }
.sign-in-again { width: 26rem; border: 0; background: none; box-shadow: none }
.sign-in-again[open] { display: grid; gap: 1rem }
.sign-in-again > .row { order: -1 }
.sign-in-again::backdrop { background: var(--background) }
fieldset[name=code] { display: contents }

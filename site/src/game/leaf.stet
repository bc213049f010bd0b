// Leaves that are only shown, as in a stomach. Their look is in style.css, which the tree shares.
import /share/leaves { Leaf, is_vowel }

pub view Leaves(letters: [Leaf], ...span) {
  <span class="leaves" role="img" aria-label={letters.map(leaf => "{Char(leaf)}").join(" ")} ...>
    for i, leaf in letters key i {
      <span class="leaf" class.vowel={is_vowel(leaf)}>"{Char(leaf)}"</span>
    }
  </span>
}

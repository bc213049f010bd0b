// The rules, with a tree to try the claw on. Visitors can see these too.
import /share/leaves
import /share/tree { Rake, Tree }
import /share/words { leftover_cost }
import ./game/leaf { Leaves }
import ./game/tree_view { TreeView }
import ./layout { Shell }

view HowToPlayScreen() at "/how-to-play" in Shell {
  <title>"How to play · Three Claws Full"</title>
  <main class="flow">
    <h1>"How to play"</h1>
    <HowToPlay/>
  </main>
}

// The tips of the second to the fourth branches spell GARDEN.
const sample_tree = Tree {
  branches: [
    row("SOLIMENTOB"), row("TREPOUSIGA"), row("ANCOLEITRD"), row("MISHATOWEN"), row("EDRUNAKLIS"),
    row("LOFYTERACP"),
  ],
}

fn row(letters: Str) -> List<leaves.Leaf> {
  leaves.from_text(letters) else panic("those are letters")
}

pub view HowToPlay() {
  <div class="how-to-play">
    <Demonstration/>
    <ol class="steps">
      <li>
        <h2>"Rake"</h2>
        <p>
          "Take one, two or three leaves from the tips of three neighboring branches, the same number from each. You can't go deeper than the shortest of them."
        </p>
        <p>
          "If your time runs out, a rival can make you swallow one leaf from each of the topmost three that allow a rake."
        </p>
      </li>
      <li>
        <h2>"Spell"</h2>
        <p>
          "Make one word from those leaves and any in your stomach. Whatever you don't use, you swallow."
        </p>
        <Scale/>
      </li>
      <li>
        <h2>"Argue"</h2>
        <p>
          "There's no dictionary. Challenge a word before its speller rakes again, and the host decides. If it's struck out, they swallow it."
        </p>
      </li>
      <li>
        <h2>"Digest"</h2>
        <p>
          "When no rake is possible, each leaf in your stomach costs {leftover_cost} points. The highest score wins."
        </p>
      </li>
      <li>
        <h2>"Make a match of it"</h2>
        <p>
          "The host can choose a match, for two or more. It has a game for each player to lead, which means to rake first, and each starts on a new tree as soon as the last is over. The highest total wins."
        </p>
        <p>
          "If you leave a game, you leave the match and can't win it. A game that you would have led is dropped."
        </p>
      </li>
    </ol>
  </div>
}

view Demonstration() {
  var aim = Rake { top: 1, depth: 2 }

  <div class="stack demonstration">
    <TreeView
      tree={sample_tree}
      plays={[]}
      color={0}
      can_aim={true}
      aim={@aim}
      on.aim={@aim = value}
    />
    <div class="row raked">
      <span class="muted">"Pick any bright leaf. This rake takes"</span>
      <Leaves letters={sample_tree.preview(@aim) else []}/>
    </div>
  </div>
}

view Scale() {
  <ul class="scale" aria-label="Points for a word">
    for size in words.min_word_size..=9 {
      <li><strong>{words.points(size)}</strong><small class="muted">"{size} letters"</small></li>
    }
  </ul>
}

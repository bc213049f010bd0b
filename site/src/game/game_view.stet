// A game that has started.
import /share/tree { Rake }
import /src/games { GameView }
import ./banner { Banner }
import ./composer { Composer }
import ./disputes { OpenDisputes }
import ./players { Players }
import ./tree_view { TreeView }
import ./word_list { WordList }

pub view Game(game: GameView) {
  var chosen: Rake? = none

  // A player can aim before their turn, and a rival's rake may then spoil their plan.
  live aim = if @chosen is some(rake) and game.tree.allows(rake) { rake } else { none }
  live can_aim = not game.tree.is_spent()

  <main class="game">
    <div class="stack">
      <Banner game={game}/>
      <OpenDisputes game={game}/>
      <TreeView
        tree={game.tree}
        plays={game.plays}
        seat={if @can_aim { game.my_seat } else { none }}
        aim={@aim}
        on.aim={@chosen = value}
      />
      if @can_aim {
        <Composer game={game} aim={@aim} on.played={@chosen = none}/>
      }
    </div>
    <aside class="stack">
      <Players game={game}/>
      <WordList game={game}/>
    </aside>
  </main>
}

// A game that has started.
import /share/tree { Rake }
import /src/games { GameView }
import ./banner { Banner }
import ./chatter { Chatter }
import ./composer { Composer }
import ./disputes { OpenDisputes }
import ./ending { LastCall, LeaveButton, Podium }
import ./match_table { MatchLinks, MatchTable }
import ./outcome { is_practice }
import ./players { Players }
import ./score_strip { ScoreStrip }
import ./tree_view { TreeView }
import ./word_list { WordList }

pub view Game(game: GameView) {
  var chosen: Rake? = none

  live is_taking_part = game.phase != :over and game.players[game.my_seat].status != :left
  live can_aim = @is_taking_part and not game.tree.is_spent()

  // A player can aim before their turn, and a rival's rake may then spoil their plan.
  live aim = if @can_aim and @chosen is some(rake) and game.tree.allows(rake) { rake } else { none }

  <main class="game">
    <div class="stack">
      <Banner game={game}/>
      if game.phase is :over and game.in_match is some(shown) { <MatchLinks shown={shown}/> }
      match game.phase {
        :raking(_) => {}
        :dispute => <OpenDisputes game={game}/>
        :last_call => <LastCall game={game}/>
        :over => <Podium game={game}/>
      }
      <ScoreStrip players={game.players}/>
      <TreeView
        tree={game.tree}
        plays={game.plays}
        color={game.players[game.my_seat].color}
        can_aim={@can_aim}
        aim={@aim}
        on.aim={@chosen = value}
      />
      if @can_aim {
        <Composer game={game} aim={@aim} on.played={@chosen = none}/>
      }
    </div>
    <aside class="stack">
      <Players game={game}/>
      if game.in_match is some(shown) { <MatchTable shown={shown}/> }
      <WordList game={game}/>
      if not is_practice(game) { <Chatter game_id={game.id}/> }
      if @is_taking_part {
        <LeaveButton game_id={game.id} is_match={game.in_match is not none}/>
      }
    </aside>
  </main>
}

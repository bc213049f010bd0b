// A game's address, which shows its lobby until it starts.
import router
import /src/games { Stage }
import ./game/game_view { Game }
import ./layout { Shell }
import ./lobby_view { Lobby }

view GameScreen(id: Text) at "/games/{id}" in Shell {
  live stage = await Server.games.get(id)

  // Whoever sees a match's game end is taken on to its latest. One that's opened later stays open.
  var opened_in_play = latest_game_after(@stage) is none

  task follow_match {
    restart on latest_game_after(@stage)

    if @opened_in_play and latest_game_after(@stage) is some(latest_id) {
      router.push("/games/{latest_id}")
    }
  }

  match @stage {
    :gathering(lobby) => <Lobby lobby={lobby}/>
    :started(game) => <Game game={game}/>
  }
}

fn latest_game_after(stage: Stage) -> Text? {
  :started(game) = stage else return none
  game.in_match?.later_ids.last()
}

// A game's address, which shows its lobby until it starts.
import /src/games
import ./game/game_view { Game }
import ./layout { Shell }
import ./lobby_view { Lobby }

view GameScreen(id: Text) at "/games/{id}" in Shell {
  live stage = await Server.games.get(id)

  match @stage {
    :gathering(lobby) => <Lobby lobby={lobby}/>
    :started(game) => <Game game={game}/>
  }
}

// A game's address, which shows its lobby until it starts.
import /src/lobbies
import ./layout { Shell }
import ./lobby_view { Lobby }

view GameScreen(id: Text) at "/games/{id}" in Shell {
  live lobby = await Server.lobbies.get(id)

  <Lobby lobby={@lobby}/>
}

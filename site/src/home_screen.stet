// The first screen, with someone's games and the ways to begin another.
import /share/pace { Pace }
import /src/lobbies
import ./layout { Shell }

view HomeScreen() at "/" in Shell {
  live waiting = await Server.lobbies.mine()

  <main class="flow">
    <h1>"Your games"</h1>
    <ul class="list games">
      for lobby in @waiting { <li><strong>{lobby.players.join(", ")}</strong></li> }
    </ul>
    <HostForm/>
  </main>
}

view HostForm() {
  <form class="card" on.submit={_ = await Server.lobbies.host(form)}>
    <label>
      "Pace"
      <select name="pace">
        for pace in Pace.all {
          <option value={pace}>"{pace.label}: {pace.patience_text} a turn"</option>
        }
      </select>
    </label>
    <button class="primary">"Host a game"</button>
  </form>
}

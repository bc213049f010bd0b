// The first screen, with someone's games and the ways to begin another.
import router
import /share/pace { Pace }
import /src/lobbies
import ./dinosaur { Dinosaur }
import ./join_screen { join }
import ./layout { Field, Shell }

view HomeScreen() at "/" in Shell {
  live waiting = await Server.lobbies.mine()

  <main class="flow home">
    <div class="stack">
      <h1>"Your games"</h1>
      if @waiting.is_empty() {
        <div class="card poster">
          <Dinosaur seat={0}/>
          <h2>"Nothing to chew on yet"</h2>
          <p class="muted">
            "Host a game and invite your friends, or start one alone to practice."
          </p>
        </div>
      }
      <ul class="games">
        for lobby in @waiting {
          <GameLink id={lobby.id} players={lobby.players} detail="{lobby.pace.label} pace">
            <span class="badge">"Gathering"</span>
          </GameLink>
        }
      </ul>
    </div>
    <aside class="stack">
      <HostForm/>
      <JoinForm/>
    </aside>
  </main>
}

view GameLink(id: Str, players: [Text], detail: Str, children: view()) {
  <li>
    <a class="card" href="/games/{id}">
      <span class="herd">
        for seat in 0..players.size { <Dinosaur seat={seat}/> }
      </span>
      <span class="about">
        <strong>{players.join(", ")}</strong>
        <small class="muted">{detail}</small>
      </span>
      children()
    </a>
  </li>
}

view HostForm() {
  <form
    class="card"
    on.submit={
      id = await Server.lobbies.host(form)
      router.push("/games/{id}")
    }
  >
    <h2>"Plant a new tree"</h2>
    <label>
      "Pace"
      <select name="pace">
        for pace in Pace.all {
          <option value={pace}>"{pace.label}: {pace.patience_text} a turn"</option>
        }
      </select>
      <small>"After that long, the others may skip a turn."</small>
    </label>
    <button class="primary">"Host a game"</button>
  </form>
}

view JoinForm() {
  <form
    class="card"
    on.submit={
      await join(form)
      form.reset()
    }
  >
    <h2>"Join your friends"</h2>
    <Field
      label="Invitation code"
      name="code"
      required
      autocomplete="off"
      autocapitalize="characters"
    />
    <button>"Join"</button>
  </form>
}

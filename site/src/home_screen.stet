// The first screen, with someone's games and the ways to begin another.
import router
import widgets/relative_time { RelativeTime }
import /share/contest { Contest }
import /share/pace { Pace }
import /src/home { ListedGame, Standing }
import /src/lobbies
import ./dinosaur { Dinosaur }
import ./join_screen { join }
import ./layout { Field, Shell }
import ./names { Names, WonBy }

view HomeScreen() at "/" in Shell {
  live games = await Server.home.my_games()
  live awaited_count = @games.count(game => game.standing is :your_move)

  if @awaited_count > 0 {
    <title>"Your move ({@awaited_count}) · Three Claws Full"</title>
  }
  <main class="flow home">
    <div class="stack">
      <h1>"Your games"</h1>
      if @games.is_empty() {
        <div class="card poster">
          <Dinosaur color={0}/>
          <h2>"Nothing to chew on yet"</h2>
          <p class="muted">
            "Host a game and invite your friends, or start one alone to practice."
          </p>
        </div>
      }
      <ul class="games">
        for game in @games { <GameLink game={game}/> }
      </ul>
    </div>
    <aside class="stack">
      <HostForm/>
      <JoinForm/>
    </aside>
  </main>
}

view GameLink(game: ListedGame) {
  <li>
    <a class="card" href="/games/{game.id}">
      <span class="herd wide-only">
        for color in game.colors { <Dinosaur color={color}/> }
      </span>
      <span class="about">
        <strong><Names names={game.players}/></strong>
        <small class="muted">
          if game.progress is some(progress) {
            <span class="progress">"Game {progress.number} of {progress.count}"</span>
            " · "
          }
          if game.last_active is some(moment) {
            <span class="scores">{game.scores.map(score => "{score}").join(" / ")}</span>
            " · "
            <RelativeTime at={moment} is_past={true}/>
          } else {
            "Not started yet"
          }
        </small>
        if not game.match_winners.is_empty() {
          <small class="match-result"><WonBy names={game.match_winners} prize="the match"/></small>
        }
      </span>
      <span
        class="badge"
        class.urgent={game.standing is :your_move}
        class.success={game.standing is :won | :won_match}
      >
        {label(game.standing)}
      </span>
    </a>
  </li>
}

table label(standing: Standing) -> Str {
  :your_move  => "Your move"
  :their_move => "Their move"
  :gathering  => "Gathering"
  :won        => "You won"
  :finished   => "Finished"
  :won_match  => "You won the match"
  :match_over => "Match over"
  :left       => "You left"
}

view HostForm() {
  <form
    class="card"
    on.submit={
      id = await Server.lobbies.host(form)
      router.push("/games/{id}")
    }
  >
    <h2>"Plant a new tree"</h2>
    <label>
      "Contest"
      <select name="contest">
        for contest in Contest.all {
          <option value={contest}>"{contest.label}: {contest.explanation}"</option>
        }
      </select>
    </label>
    <label>
      "Pace"
      <select name="pace">
        for pace in Pace.all {
          <option value={pace}>"{pace.label}: {pace.patience_text} a turn"</option>
        }
      </select>
      <small>"After that long, the others may make you swallow three leaves."</small>
    </label>
    <button class="primary">"Host a game"</button>
  </form>
}

view JoinForm() {
  <form
    class="card"
    on.submit={
      await join(form)
      form.reset()
    }
  >
    <h2>"Join your friends"</h2>
    <Field
      label="Invitation code"
      name="code"
      required
      autocomplete="off"
      autocapitalize="characters"
    />
    <button>"Join"</button>
  </form>
}

// Wins and best words among the people that someone has played with, and their finished games.
import fields
import locale
import extra/data_table { column }
import /share/history { games_in_records }
import /src/records { FinishedGame, Record }
import ./dinosaur { Dinosaur }
import ./layout { Shell }
import ./names { Name, Names }

view RecordsScreen() at "/records" in Shell {
  live found = await Server.records.get()

  <title>"Records · Three Claws Full"</title>
  <main class="flow">
    <hgroup>
      <h1>"The fossil record"</h1>
      <p>
        "From the finished games among your latest {games_in_records}, including those that you left."
        " Practice doesn't count as a game or a win."
      </p>
    </hgroup>
    if @found.games.is_empty() {
      <div class="card poster">
        <Dinosaur color={1}/>
        <h2>"Nothing has been dug up yet"</h2>
        <p class="muted">"Finish a game, and its scores and best words will be kept here."</p>
      </div>
    } else {
      <PlayerTable players={@found.players}/>
      <h2>"Finished games"</h2>
      <GameTable games={@found.games}/>
    }
  </main>
}

view PlayerTable(players: List<Record>) {
  live columns = [
    column("name", "Player"),
    column("games", "Games", numeric: true),
    column("wins", "Wins", numeric: true),
    column("matches_won", "Matches won", numeric: true),
    column("best_score", "Best score", numeric: true),
    column("longest_word", "Longest word", sortable: false, width: 240),
  ]

  live table =
    data_table.table(players, player => player.id, @columns, default_sort: "-wins", is_paged: false)

  <data_table.Table table={@table} label="Players" class="player-records">
    view cell(player, field) {
      if field == "name" { <Name name={player.name}/> } else { "{@table.cell_text(player, field)}" }
    }
  </data_table.Table>
}

// The table would sort a list by its size, so each list of names has a text to be sorted by.
data Line { game: FinishedGame, players: Text, winners: Text }

Line is fields.Fields

view GameTable(games: List<FinishedGame>) {
  live lines = games.map(game => Line {
    game,
    players: game.players.join(", "),
    winners: game.winners.join(", "),
  })

  live columns = [
    column("players", "Players"),
    column("game.ended", "Ended"),
    column("winners", "Won by"),
    column("game.my_score", "Your score", numeric: true),
  ]

  live table = data_table.table(@lines, line => line.game.id, @columns, default_sort: "-game.ended")

  <data_table.Table table={@table} label="Finished games" class="finished-games">
    view cell(line, field) {
      match field {
        "players" => <GameLink game={line.game}/>
        "game.ended" => "{locale.date_time(line.game.ended)}"
        "winners" => <Names names={line.game.winners}/>
        else => "{@table.cell_text(line, field)}"
      }
    }
  </data_table.Table>
  if @table.page_count > 1 { <data_table.Footer table={@table}/> }
}

view GameLink(game: FinishedGame) {
  <a class="row-link" href="/games/{game.id}">
    <Names names={game.players}>
      view note(seat) {
        if game.have_left.get(seat) == true { " (left)" }
      }
    </Names>
  </a>
}

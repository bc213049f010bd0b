// A match's scores up to this game, and the way to its other games.
import fields
import icons { Icon }
import extra/data_table { column }
import /src/match_view { MatchRow, MatchView }
import ../names { Name }

// The table needs a record of plain fields for each row. Its cells are drawn from `shown.rows`.
data Line { place: Size, name: Text, total: Int }

Line is fields.Fields

pub view MatchTable(shown: MatchView) {
  live lines = List.filled_by(shown.rows.size, place => Line {
    place,
    name: shown.rows[place].name,
    total: shown.rows[place].total,
  })

  // These are in the same order as each row's scores.
  live game_columns = List.filled_by(shown.progress.number, at => {
    column("game_{at + 1}", "Game {at + 1}", numeric: true, has_data: false)
  })

  live columns = [column("name", "Player", sortable: false, cell_class: "wrap")]
    + @game_columns
    + [column("total", "Total", sortable: false, numeric: true)]

  live table = data_table.table(@lines, line => "{line.place}", @columns)

  <section class="card panel">
    <h2>"The match"</h2>
    <data_table.Table table={@table} label="The match" cards={false} class="match-table">
      view cell(line, field) {
        if shown.rows.get(line.place) is some(row) {
          if @game_columns.find_where(it => it.field == field) is some(at) {
            if row.scores.get(at) is some(some(score)) { "{score}" } else { "–" }
          } else if field == "total" {
            <strong>{row.total}</strong>
          } else {
            <Entrant row={row}/>
          }
        }
      }
    </data_table.Table>
  </section>
}

view Entrant(row: MatchRow) {
  if row.is_winner { <Icon name={icons.crown} class="crown"/> }
  <Name name={row.name}/>
  if row.has_left { " " <span class="badge">"Left"</span> }
}

pub view MatchLinks(shown: MatchView) {
  if shown.earlier_ids.is_empty() and shown.later_ids.is_empty() { return }

  <nav class="row match-links" aria-label="The match's other games">
    for before, id in shown.earlier_ids key id {
      <a class="button small" href="/games/{id}">
        <Icon name={icons.arrow_left}/>"Game {before + 1}"
      </a>
    }
    for after, id in shown.later_ids key id {
      <a class="button small" href="/games/{id}">
        "Game {shown.progress.number + after + 1}"<Icon name={icons.arrow_right}/>
      </a>
    }
  </nav>
}

// Listing several players' names.

// `note` draws whatever follows the name in each place.
pub view Names(names: [Text], last_separator: Str = ", ", note: view(Size) = view(_place) {}) {
  <span class="names">
    for place, name in names key place {
      {separator(place, names.size, last_separator)}
      <span>{name}</span>
      note(place)
    }
  </span>
}

// As in "Ann, Bo and Cy".
pub view Winners(names: [Text]) { <Names names={names} last_separator=" and "/> }

// As in "Ann won the match", or "Ann and Bo shared game 1".
pub view WonBy(names: [Text], prize: Str) {
  <Winners names={names}/>
  if names.size == 1 { " won {prize}" } else { " shared {prize}" }
}

// What `Winners` draws, for a tab's title, which can't have markup.
pub fn winners_text(names: [Text]) -> Text {
  var text = ""
  for place, name in names { text.add(separator(place, names.size, " and ") + name) }
  text
}

// What goes before the name in this place.
fn separator(place: Size, count: Size, last_separator: Str) -> Str {
  if place == 0 { "" } else if place + 1 == count { last_separator } else { ", " }
}

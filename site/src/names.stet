// Listing several players' names. Each is isolated, so that it reads in its own direction while the
// list runs from left to right. Joined into one text, names in Hebrew would change places.

pub view Name(name: Str) { <bdi>{contained(name)}</bdi> }

// `note` draws whatever follows the name in each place.
pub view Names(names: [Text], last_separator: Str = ", ", note: view(Size) = view(_place) {}) {
  <span class="names">
    for place, name in names key place {
      {separator(place, names.size, last_separator)}
      <Name name={name}/>
      note(place)
    }
  </span>
}

// As in "Ann, Bo and Cy".
pub view Winners(names: [Text]) { <Names names={names} last_separator=" and "/> }

// As in "Ann won the match", or "Ann and Bo shared game 1".
pub view WonBy(names: [Text], prize: Str) {
  <Winners names={names}/>
  if names.size == 1 { " won {prize}" } else { " shared {prize}" }
}

// What `Winners` draws, for a tab's title, which can't have markup.
pub fn winners_text(names: [Text]) -> Text {
  var text = ""
  for place, name in names {
    text.add(separator(place, names.size, " and "))
    is_plain = name.bytes.all(byte => byte is ' '..='~')
    text.add(if is_plain { name } else { "\u{2068}{contained(name)}\u{2069}" })
  }

  text
}

// Leaves out the invisible characters that would end a name's isolate early, or keep it open. A
// space at its end goes too, since in Hebrew it would take the one after the name to its other
// side.
fn contained(name: Str) -> Text {
  var kept = ""
  for character in name.chars {
    match character {
      '\u{2066}'..='\u{2069}' => {}  // Each of these starts or ends an isolate.
      '\u{1c}'..='\u{1e}' | '\u{85}' | '\u{2029}' => kept.add(" ")  // These end a paragraph.
      else => kept.push_char(character)
    }
  }

  kept.trim()
}

// What goes before the name in this place.
fn separator(place: Size, count: Size, last_separator: Str) -> Str {
  if place == 0 { "" } else if place + 1 == count { last_separator } else { ", " }
}

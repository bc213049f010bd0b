// What the players say to each other, which is where a word gets defended.
import server/backend { Tx, User }
import ./account
import ./state { Message, State }

pub type MessageText = state.MessageText

// `seat` gives the author's color, so in a match it's the one that they had in the first game.
pub data MessageView {
  key id: Text,
  seat: Size,
  author: Text,
  text: Text,
  sent_at: Moment,
  game_number: Int?,  // of the game whose page it was sent from, in a match
}

const shown_count = 100

// Gives the latest messages of a single game, or of a whole match, oldest first.
export query messages(user: User, db: State, id: Text) -> List<MessageView> {
  (game, _) = db.own_game(user, id)
  var said = List<(Text, Message, Int)>()
  for place, game_id in db.conversation_ids(user, id) {
    for (message_id, message) in take db.latest_messages(user, game_id, shown_count) {
      said.push((message_id, message, place + 1))
    }
  }

  // Ids sort in the order of sending, which times wouldn't if the clock was put back.
  said.sort_by(it => it.0[..])
  said[max(0, said.size - shown_count)..].map(((message_id, message, number)) => MessageView {
    id: message_id,
    seat: game.first_seat(message.author_id),
    author: account.name_of(db, message.author_id),
    text: message.text,
    sent_at: message.sent_at,
    game_number: if game.round is none { none } else { number },
  })
}

export mutation say(user: User, edit db: State, edit tx: Tx, id: Text, text: MessageText) {
  _ = db.own_game(user, id)
  message = Message { author_id: user.id, text, sent_at: tx.now }
  db.add_message(edit tx, id, message)
}

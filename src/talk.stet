// What the players say to each other, which is where a word gets defended.
import server/backend { Tx, User }
import ./account
import ./state { Message, State }

pub type MessageText = state.MessageText

// `seat` gives the author's color, so in a match it's the one that they had in the first game.
pub data MessageView { key id: Text, seat: Size, author: Text, text: Text, sent_at: Moment }

const shown_count = 100

// Gives the latest messages, oldest first.
export query messages(user: User, db: State, id: Text) -> List<MessageView> {
  (game, _) = db.own_game(user, id)
  db.latest_messages(user, id, shown_count).map(((message_id, message)) => MessageView {
    id: message_id,
    seat: game.first_seat(message.author_id),
    author: account.name_of(db, message.author_id),
    text: message.text,
    sent_at: message.sent_at,
  })
}

export mutation say(user: User, edit db: State, edit tx: Tx, id: Text, text: MessageText) {
  _ = db.own_game(user, id)
  message = Message { author_id: user.id, text, sent_at: tx.now }
  db.add_message(edit tx, id, message)
}

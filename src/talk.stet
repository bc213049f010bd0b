// What the players say to each other, which is where a word gets defended.
import json { Json }
import server/backend { Tx, User }
import /share/color { Color }
import ./account
import ./state { Message, State }

pub type MessageText = state.MessageText

pub data MessageView {
  key id: Text,
  color: Color,
  author: Text,
  text: Text,
  sent_at: Moment,
  game_number: Int?,  // of the game whose page it was sent from, in a match
}

pub MessageView is Json { color as "seat" }

const shown_count = 100

// Gives the latest messages of a single game, or of a whole match, oldest first.
export query messages(user: User, db: State, id: Text) -> List<MessageView> {
  // Each is a saved message of this game or its match, from a game that the user was in, with the
  // words that were sent and the name of whoever sent them.
  claim if succeeds {
    every shown in result {
      any game_id: Text, author_id: Text, text: MessageText {
        db.has_message(game_id, shown.id, Message { author_id, text, sent_at: shown.sent_at })
          and db.may_hear(user, game_id)
          and db.shares_match(id, game_id)
          and shown.text == text
          and shown.author == account.name_of(db, author_id)
      }
    }
  }

  claim if succeeds {
    every at in 1..result.size { result[at - 1].id <= result[at].id }
  }

  (game, _) = db.own_game(user, id)
  db.conversation(user, id, shown_count).map(said => MessageView {
    id: said.id,
    color: game.color_of(said.message.author_id),
    author: account.name_of(db, said.message.author_id),
    text: said.message.text,
    sent_at: said.message.sent_at,
    game_number: if game.is_in_match() { said.game_number } else { none },
  })
}

export mutation say(user: User, edit db: State, edit tx: Tx, id: Text, text: MessageText) {
  _ = db.own_game(user, id)
  message = Message { author_id: user.id, text, sent_at: tx.now }
  db.add_message(edit tx, id, message)
}

// What the players do once a game has started.
import calls
import server/backend { Now, User }
import /share/leaves
import /share/tree { Rake, Tree }
import ./model/game { Move, Phase, Ruling }
import ./state { State }

// `tree` is the one that the player saw. If `word` is empty, they swallow all that they rake.
export mutation play(
  user: User,
  now: Now,
  edit db: State,
  id: Text,
  tree: Tree,
  rake: Rake,
  word: Text,
) {
  var (game, seat) = db.own_game(user, id)
  letters = leaves.from_text(word) else fail calls.invalid("Use only the letters from A to Z.")
  game.play(seat, Move { tree, rake, word: letters }, now)
  db.put_game(id, game)
}

// `number` is the play's place in the game, from 0.
export mutation challenge(user: User, now: Now, edit db: State, id: Text, number: Size) {
  var (game, seat) = db.own_game(user, id)
  game.challenge(seat, number, now)
  db.put_game(id, game)
}

export mutation settle(
  user: User,
  now: Now,
  edit db: State,
  id: Text,
  number: Size,
  ruling: Ruling,
) {
  var (game, seat) = db.own_game(user, id)
  game.settle(seat, number, ruling, now)
  db.put_game(id, game)
}

// `scores` are the ones that the player saw, by seat.
export mutation accept(user: User, now: Now, edit db: State, id: Text, scores: List<Int>) {
  var (game, seat) = db.own_game(user, id)
  game.accept(seat, scores, now)
  db.put_game(id, game)
}

export mutation leave(user: User, now: Now, edit db: State, id: Text) {
  var (game, seat) = db.own_game(user, id)
  game.leave(seat, now)
  db.put_game(id, game)
}

// Moves on a game that has waited too long. `phase` is the one that the player saw.
export mutation hurry(user: User, now: Now, edit db: State, id: Text, phase: Phase) {
  var (game, seat) = db.own_game(user, id)
  game.hurry(seat, phase, now)
  db.put_game(id, game)
}

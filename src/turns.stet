// What the players do once a game has started.
import calls
import server/backend { After, Now, Tx, User }
import /share/leaves
import /share/tree { Rake, Tree }
import ./change_rules { GameEdit }
import ./model/board { Verdict }
import ./model/game { Move, Ruling, Wait }
import ./model/planting
import ./state { State }

// `tree` is the one that the player saw. If `word` is empty, they swallow all that they rake.
export mutation play(
  user: User,
  now: Now,
  edit db: State,
  id: Text,
  tree: Tree,
  rake: Rake,
  word: Text,
) {
  claim if succeeds { (old db).saved_game(id)?.board.tree == tree }
  claim if succeeds {
    db.saved_game(id) is some(saved)
      and saved.board.plays.last() is some(last)
      and (old db).saved_game(id)?.board.plays.size == saved.board.plays.size - 1
      and last.rake == rake
      and leaves.spells(word, last.word)
  }

  var (game, seat) = db.own_game(user, id)
  letters = leaves.from_text(word) else fail calls.invalid("Use only the letters from A to Z.")
  game.play(seat, Move { tree, rake, word: letters }, now)
  db.put_game(id, game)
}

// `number` is the play's place in the game, from 0.
export mutation challenge(user: User, now: Now, edit db: State, id: Text, number: Size) {
  claim if succeeds { verdict_on(db, id, number) == :pending }

  var (game, seat) = db.own_game(user, id)
  game.challenge(seat, number, now)
  db.put_game(id, game)
}

export mutation settle(
  user: User,
  now: Now,
  edit db: State,
  id: Text,
  number: Size,
  ruling: Ruling,
) {
  claim if succeeds and ruling == :uphold { verdict_on(db, id, number) is some(:upheld(_)) }
  claim if succeeds and ruling == :strike { verdict_on(db, id, number) is some(:struck(_)) }

  var (game, seat) = db.own_game(user, id)
  game.settle(seat, number, ruling, now)
  db.put_game(id, game)
}

spec fn verdict_on(db: State, id: Str, number: Size) -> Verdict? {
  db.saved_game(id)?.board.plays.get(number)?.dispute?.verdict
}

// ## What can end a game
// Each of these brings a seed, in case a match's next game has to start in the same change.

// `scores` are the ones that the player saw, by seat.
export mutation accept(_: User, id: Text, scores: List<Int>) -> After<Acceptance, ()> {
  claim if succeeds { result.value.id == id and result.value.scores == scores }

  After(Acceptance { id, scores, seed: planting.new_seed() })
}

pub data Acceptance { id: Text, scores: List<Int>, seed: u64 }

pub Acceptance is backend.Change {
  fn save(self, user: User, edit db: State, edit tx: Tx) {
    claim if succeeds {
      (old db).saved_game(@id) is some(seen) and seen.scores() == @scores
    }

    var (game, seat) = db.own_game(user, @id)
    game.accept(seat, @scores, tx.now)
    db.put_game_and_next(edit tx, @id, game, @seed)
  }
}

export mutation leave(_: User, id: Text) -> After<Departure, ()> {
  After(Departure { id, seed: planting.new_seed() })
}

pub data Departure { id: Text, seed: u64 }

pub Departure is backend.Change {
  fn save(self, user: User, edit db: State, edit tx: Tx) {
    var (game, seat) = db.own_game(user, @id)
    spec before = game
    game.leave(seat, tx.now)
    prove GameEdit { seat, now: tx.now, before, after: game }.passes_turn_fairly()
    prove GameEdit { seat, now: tx.now, before, after: game }.leaves_freely()
    db.put_game_and_next(edit tx, @id, game, @seed)
  }
}

// Moves on a game that has waited too long. `wait` is the one that the player saw.
export mutation hurry(_: User, id: Text, wait: Wait) -> After<Hurry, ()> {
  claim if succeeds { result.value.id == id and result.value.wait == wait }

  After(Hurry { id, wait, seed: planting.new_seed() })
}

pub data Hurry { id: Text, wait: Wait, seed: u64 }

pub Hurry is backend.Change {
  fn save(self, user: User, edit db: State, edit tx: Tx) {
    claim if succeeds {
      (old db).saved_game(@id) is some(seen)
        and seen.phase() == @wait.phase
        and seen.waiting_since + seen.pace.patience == @wait.deadline
    }

    var (game, seat) = db.own_game(user, @id)
    spec before = game
    game.hurry(seat, @wait, tx.now)
    prove GameEdit { seat, now: tx.now, before, after: game }.passes_turn_fairly()
    prove GameEdit { seat, now: tx.now, before, after: game }.leaves_freely()
    db.put_game_and_next(edit tx, @id, game, @seed)
  }
}

// Proves that a stranger learns nothing of a game by asking for it. Nothing calls this code.
// access.stet claims that someone's lists hold only their own games, and access.tests compares
// every route's replies with a secret and without it.
import server/backend { Change, Now, Tx, User }
import /share/tree { Rake, Tree }
import ./games
import ./invitation_codes { NewCode }
import ./lobbies { Rematch, Removal, Start }
import ./match_view
import ./model/game { Game, Ruling, Wait }
import ./state { MessageText, State }
import ./talk
import ./turns { Acceptance, Departure, Hurry }

// Every export that takes a game's id, with its other arguments. Add a case for each new one. For
// an export that returns `After`, this has the change that it asks for, with any random values.
pub type Call =
  | get
  | messages
  | say(text: MessageText)
  | play(tree: Tree, rake: Rake, word: Text)
  | challenge(number: Size)
  | settle(number: Size, ruling: Ruling)
  | accept(scores: List<Int>, seed: u64)
  | leave_game(seed: u64)
  | hurry(wait: Wait, seed: u64)
  | leave_lobby
  | call_off
  | start(guest_ids: List<Text>, seed: u64)
  | remove_guest(guest_id: Text, new_code: NewCode)
  | rematch(code: NewCode)

fn send(user: User, now: Now, edit db: State, edit tx: Tx, id: Text, call: Call) {
  match call {
    :get => _ = games.get(user, db, id)
    :messages => _ = talk.messages(user, db, id)
    :say(text) => talk.say(user, edit db, edit tx, id, text)
    :play(tree, rake, word) => turns.play(user, now, edit db, id, tree, rake, word)
    :challenge(number) => turns.challenge(user, now, edit db, id, number)
    :settle(number, ruling) => turns.settle(user, now, edit db, id, number, ruling)
    :accept(scores, seed) => Acceptance { id, scores, seed }.save(user, edit db, edit tx)
    :leave_game(seed) => Departure { id, seed }.save(user, edit db, edit tx)
    :hurry(wait, seed) => Hurry { id, wait, seed }.save(user, edit db, edit tx)
    :leave_lobby => lobbies.leave(user, edit db, id)
    :call_off => lobbies.call_off(user, edit db, id)
    :start(guest_ids, seed) => Start { id, guest_ids, seed }.save(user, edit db, edit tx)
    :remove_guest(guest_id, new_code) =>
      Removal { id, guest_id, new_code }.save(user, edit db, edit tx)
    :rematch(code) => _ = Rematch { id, code }.save(user, edit db, edit tx)
  }
}

type Outcome<T, E> = replied(T) | refused(E)

fn outcome<T, E>(call: fn() -> T fails E) -> Outcome<T, E> {
  :replied(call() catch failure { return :refused(failure) })
}

// Whatever a stranger asks of a game, they're refused, and in the same words on any two servers. So
// they can't tell whether it exists, has started or is over, or what's spelled or said in it.
pub fn refuses_strangers_alike(
  user: User,
  now: Now,
  edit first: State,
  edit second: State,
  edit tx: Tx,
  id: Text,
  call: Call,
) -> ProofOnly<Bool> fails nothing {
  claim result

  spec is_stranger = first.is_stranger(user, id) and second.is_stranger(user, id)
  one = outcome(() => send(user, now, edit first, edit tx, id, call))
  other = outcome(() => send(user, now, edit second, edit tx, id, call))
  proof_only(if is_stranger { one is :refused(_) and identical(one, other) })
}

// Adding or changing other people's game makes no difference to any game that the user opens.
pub fn hides_other_games(
  edit db: State,
  user: User,
  secret_id: Text,
  secret: Game,
  id: Text,
) -> ProofOnly<Bool> fails nothing {
  claim result

  spec was_stranger = db.is_stranger(user, secret_id)
  before = outcome(() => games.get(user, db, id))
  spec was = db
  db.put_game(secret_id, secret)
  prove if was_stranger and db.is_stranger(user, secret_id) {
    every any_id: Text {
      identical(db.game_with(user, any_id), was.game_with(user, any_id))
    }
  }

  prove if was_stranger and db.is_stranger(user, secret_id) {
    db.later_game_ids(user, id) == was.later_game_ids(user, id)
  }

  prove if was_stranger and db.is_stranger(user, secret_id) {
    every game: Game {
      identical(match_view.shown(db, user, id, game), match_view.shown(was, user, id, game))
    }
  }

  after = outcome(() => games.get(user, db, id))
  proof_only(if was_stranger and db.is_stranger(user, secret_id) { identical(before, after) })
}

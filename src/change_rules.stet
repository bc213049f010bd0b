// How a saved row may change, which `State.rules` asks after every mutation. Each function compares
// the row as it `was` with what it is `now`. None of them calls the code that makes the changes, so
// that a slip there isn't repeated here.
import ./model/lobby { Lobby }

pub fn may_change_lobby(user_id: Str, was: Lobby?, now: Lobby?) -> Bool {
  match (was, now) {
    (none, none) => true
    (none, some(opened)) => opened.host_id == user_id and opened.guest_ids.is_empty()
    (some(closed), none) => closed.host_id == user_id
    (some(before), some(after)) => after.host_id == before.host_id
      and after.guest_ids.all(id => id == user_id or before.guest_ids.has(id))
      and (before.host_id == user_id or leaves_others_alone(user_id, before, after))
  }
}

fn leaves_others_alone(user_id: Str, before: Lobby, after: Lobby) -> Bool {
  after.code == before.code
    and after.pace == before.pace
    and before.guest_ids.all(id => id == user_id or after.guest_ids.has(id))
}

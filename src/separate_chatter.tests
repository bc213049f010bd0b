// separate_chatter/ is a data folder that a scene saved when each game of a match had its own
// chatter. Ann and Bo, drawn in that order, are in their second game. They each spoke in the first,
// and Bo has spoken in the second.
import server/scenarios
import ./account { signed_in }
import ./earlier_data { restart_on }
import ./main { play }
import ./table { heard }
import ./talk

with scenarios

const saved_files = embed "separate_chatter/"
const first_id = "0668a13e0c93f879134c22436194480c"
const second_id = "0668a13e5bb9b06c97eef35aebf26c19"

test "the messages that were saved in a match's games are its conversation, which goes on" {
  play(() => {
    restart_on(saved_files)
    (ann, id) = (signed_in("ann"), each(first_id, second_id))
    saved: List<Text> = ["1 bo: Was that a word?", "1 ann: Look it up", "2 bo: So it was"]
    expect heard(ann, id) == saved
    ann.send(Server.talk.say(first_id, "Told you"))
    expect heard(ann, id) == saved + ["1 ann: Told you"]
  })
}

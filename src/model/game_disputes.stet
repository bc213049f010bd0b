// Challenging a word, and the host's ruling on it.
part of game

// Returns why the player in `seat` can't challenge this play's word, or none if they can.
pub fn Game.challenge_refusal(self, seat: Size, number: Size) -> Str? {
  if @exclusion(seat) is some(reason) { return reason }
  play = @board.plays.get(number) else return "There is no such word."
  if play.word.is_empty() { return "There is no such word." }
  if play.seat == seat { return "You can't challenge your own word." }
  if play.dispute is not none { return "That word has already been challenged." }
  if not @board.is_latest(number) { return "It's too late, since its speller has raked again." }
  none
}

pub fn Game.challenge(edit self, seat: Size, number: Size, now: Moment) {
  spec plays = old @board.plays
  claim succeeds
    == (old @has_say(seat)
      and plays.get(number) is some(play)
      and play.seat != seat
      and play.word.size > 0
      and play.dispute is none
      and every later in number + 1..plays.size { plays[later].seat != play.seat })
  claim if succeeds {
    @board.plays[number].dispute == Dispute { challenger: seat, verdict: :pending }
  }

  if @challenge_refusal(seat, number) is some(reason) { fail calls.invalid(reason) }
  @board.challenge(number, seat)
  @waiting_since = now

  // The ruling may change the scores, so everyone has to accept them again.
  replace_status(edit @players, :accepted, :playing)
}

pub type Ruling = uphold | strike

pub fn Game.settle(edit self, seat: Size, number: Size, ruling: Ruling, now: Moment) {
  claim succeeds
    == (seat == old @host
      and old @phase() == :dispute
      and (old @board.plays).get(number)?.is_disputed() == true)
  claim if succeeds {
    @board.plays[number].dispute?.verdict == some(match ruling {
      :uphold => Verdict.upheld(seat)
      :strike => Verdict.struck(seat)
    })
  }

  @check_taking_part(seat)
  if seat != @host { fail calls.forbidden("Only the host settles disputes.") }
  if @board.plays.get(number)?.is_disputed() != true {
    fail calls.invalid("That word isn't in dispute. It may have been settled already.")
  }

  @board.settle(number, if ruling is :strike { :struck(seat) } else { :upheld(seat) })
  @waiting_since = now
}

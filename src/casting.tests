import ./fixtures { needing, seats_from, small_roll }

// Ann, Bo, Cy, Di and Ed have the seats that these letters stand for, and a quorum is three of
// them.
fn cast_on(letters: Str, casting_vote: CastingVote) -> (CastingOutcome, List<Seat>) {
  var seats = seats_from(letters)
  quorum = needing("more than 1/2", quorum: "at least 3").quorum
  outcome = cast(casting_vote, small_roll(), quorum, edit seats)
  (outcome, seats)
}

test "on a tie, a casting vote becomes the chair's vote" {
  (vote, letter) = each((Side.yes, "y"), (:no, "n"))
  (letters, tied_at) = each(("yny #n", 2), ("ypn #n", 2), ("yn- #-", 1), ("as- #-", 0))
  expect cast_on(letters.replace("#", "s"), CastingVote { chair: " DI", vote })
    == (:counted(3, vote, tied_at), seats_from(letters.replace("#", letter)))
}

test "a casting vote is set aside for the first reason that fits, and changes no seat" {
  (letters, chair, fault) = each(
    ("y-- --", "Zed", CastingFault.unknown_chair),
    ("yns ss", "", :unknown_chair),
    ("y-- --", "Di", :not_present),
    ("yns pn", "Di", :not_present),
    ("y-- y-", "Di", :no_quorum),
    ("np- s-", "Di", :no_quorum),
    ("yyn s-", "Di", :not_tied),
    ("ynn n-", "Di", :not_tied),
    ("yns ss", "Ann", :already_voted),
    ("yns ss", "Bo", :already_voted),
    ("yna ss", "Cy", :already_voted),
  )
  casting_vote = CastingVote { chair, vote: each(Side.all) }
  expect cast_on(letters, casting_vote) == (:set_aside(casting_vote, fault), seats_from(letters))
}

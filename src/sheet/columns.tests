import ../attendance { ProxyFault }
import ../ballots { BallotFault }
import ../fixtures { needing, small_roll }
import ../seats { Stance }

// Rules on marks for Ann, Bo, Cy, Di and Ed, each of whom may hold one proxy.
fn ruling_on(cells: [Str], holders: [Text]) -> Ruling {
  var requirements = needing("more than 1/2")
  requirements.proxies.max_held = 1
  marks = cells.map(cell => Mark.read(cell) else panic("not a mark"))
  rule_on_marks(small_roll(), requirements, marks, holders)
}

fn stances(ruling: Ruling) -> List<Stance> { ruling.seats.map(seat => seat.stance()) }

test "each mark means the same in person and by proxy" {
  (word, stance) =
    each(("yes", Stance.yes), ("no", :no), ("abstain", :abstain), ("present", :silent))
  ruling = ruling_on([word, "{word} by proxy", "absent", "", "no"], ["", "ed", "", "", ""])
  expect stances(ruling) == [stance, stance, :absent, :absent, :no]
  expect ruling.seats[0].presence == :in_person and ruling.seats[1].presence == :by_proxy(4)
  expect ruling.void_proxies.is_empty() and ruling.rejected_ballots.is_empty()
}

test "a casting mark is a chair who is there in person, and has no other vote" {
  holders: List<Text> = ["", "Cy", "", "", ""]
  tied = ruling_on(["yes", "no by proxy", "casting no", "", "abstain"], holders)
  expect stances(tied) == [:yes, :no, :no, :absent, :abstain]
  expect tied.casting_vote == :counted(2, :no, 1)

  untied = ruling_on(["yes", "yes by proxy", "casting no", "", "abstain"], holders)
  expect stances(untied) == [:yes, :yes, :silent, :absent, :abstain]
  expect untied.casting_vote == :set_aside(CastingVote { chair: "Cy", vote: :no }, :not_tied)
}

test "a holder matters only where the mark says by proxy" {
  ruling =
    ruling_on(["yes", "no", "absent", "", "yes by proxy"], ["Nobody", "Ann", "Ann", "Ann", "Ann"])
  expect stances(ruling) == [:yes, :no, :absent, :absent, :yes]
  expect ruling.void_proxies.is_empty()
}

test "a proxy that breaks a rule is set aside with its ballot" {
  (holder, proxy_fault, ballot_fault) = each(
    ("Ann", ProxyFault.holder_full, BallotFault.no_proxy),
    ("Bo", :holder_absent, :no_proxy),
    ("Cy", :holder_absent, :not_present),
    ("Di", :holder_absent, :no_proxy),
    ("Nobody", :unknown_holder, :no_proxy),
  )
  ruling = ruling_on(["yes", "no by proxy", "yes by proxy", "", "no"], ["", "Ann", holder, "", ""])
  expect stances(ruling) == [:yes, :no, :absent, :absent, :no]
  expect ruling.void_proxies.map(void => void.fault) == [proxy_fault]
  expect ruling.rejected_ballots.map(rejected => rejected.fault) == [ballot_fault]
}

import ./fixtures { small_roll }

// Ann and Di are present, and Ann holds Bo's proxy.
fn poll(ballots: [Ballot]) -> Poll {
  Poll.of(small_roll(), [:in_person, :by_proxy(0), :absent, :in_person, :absent], ballots)
}

fn ballot(member: Str, vote: Vote) -> Ballot { Ballot { member, vote } }
fn Ballot.from(self, caster: Str) -> Ballot { Ballot { ..self, cast_by: caster } }
fn Poll.faults(self) -> List<BallotFault> { @rejected.map(rejected => rejected.fault) }

test "a holder's own vote and a proxy vote may differ" {
  result =
    poll([ballot("Ann", :yes), ballot("Bo", :no).from("ann"), ballot("Di", :abstain).from("Di")])
  expect result.seats.map(seat => seat.stance()) == [:yes, :no, :absent, :abstain, :absent]
  expect result.rejected == []
}

test "a ballot from the wrong hands changes nothing, and has a reason" {
  (wrong, fault) = each(
    (ballot("Zed", :yes), BallotFault.unknown_member),
    (ballot("Cy", :yes), BallotFault.not_present),
    (ballot("Bo", :yes), BallotFault.not_present),
    (ballot("Bo", :yes).from("Di"), BallotFault.no_proxy),
    (ballot("Cy", :yes).from("Ann"), BallotFault.no_proxy),
    (ballot("Di", :yes).from("Ann"), BallotFault.no_proxy),
    (ballot("Di", :yes).from("Zed"), BallotFault.no_proxy),
  )
  expect poll([wrong])
    == Poll { seats: poll([]).seats, rejected: [RejectedBallot { ballot: wrong, fault }] }
}

test "a repeated ballot counts once" {
  result = poll([ballot("Ann", :yes), ballot("ANN", :yes)])
  expect result.seats[0].vote == :yes
  expect result.faults() == [:repeated]
}

test "ballots that disagree are all rejected, and the member is still present" {
  result = poll([ballot("Ann", :yes), ballot("Ann", :no), ballot("Ann", :yes)])
  expect result.seats[0].stance() == :silent
  expect result.faults() == [:conflicting, :conflicting, :conflicting]
}

test "a forged ballot doesn't spoil the member's own" {
  expect poll([ballot("Di", :no).from("Ann"), ballot("Di", :yes)]).seats[3].vote == :yes
}

type Name = ann | bo | cy | di | zed

test "every ballot is either counted or rejected" (papers: List<(Name, Vote, Name)>) {
  result = poll(papers.map(((member, vote, caster)) => ballot(member.name, vote).from(caster.name)))
  expect result.seats.count(seat => seat.vote is not none) + result.rejected.size == papers.size
}

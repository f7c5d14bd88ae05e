// Rules on a motion's column, by way of the papers that its marks stand for.
import ../attendance { Proxy, fails_only_at_limit }
import ../ballots { Ballot, speaks_for }
import ../casting { CastingVote, Side, before_casting }
import ../counts { Requirements }
import ../rolls { Roll }
import ../rulings { Papers, Ruling, rule }
import ../seats { Seat, Vote, presences_in }
import ./marks { Mark }

// Whether a member's seat is what their mark says, before any casting vote, unless their proxy was
// set aside.
spec fn follows(seat: Seat, mark: Mark, holder: Str, roll: Roll) -> Bool {
  match mark {
    :absent => seat.presence == :absent
    :in_person(vote) => seat.presence == :in_person and seat.vote == vote
    :by_proxy(vote) => seat.presence == :absent
      or (seat.presence is :by_proxy(at) and roll.find(holder) == at and seat.vote == vote)
    :casting(_) => seat.presence == :in_person and seat.vote is none
  }
}

// `marks` and `holders` have an item for each member, in the roll's order.
pub fn rule_on_marks(
  roll: Roll,
  requirements: Requirements,
  marks: [Mark],
  holders: [Text],
) -> Ruling {
  require marks.size == roll.members.size and holders.size == marks.size
  require marks.count(mark => mark is :casting(_)) <= 1
  claim result.seats.size == marks.size

  // `find` returns unless a name is too long to fit in memory.
  spec balloted = before_casting(result.seats, result.casting_vote)
  claim every at, seat in balloted {
    if roll.find(roll.members[at].name) returns _ { follows(seat, marks[at], holders[at], roll) }
  }

  claim every at, mark in marks {
    if roll.find(roll.members[at].name) returns _ and mark is :by_proxy(_) {
      proxy = Proxy { member: roll.members[at].name, holder: holders[at] }
      fails_only_at_limit(proxy, roll, requirements.proxies, presences_in(result.seats))
    }
  }

  // Each proxy either stands or is listed as void, and so with each vote.
  claim result.seats.count(seat => seat.presence is :by_proxy(_)) + result.void_proxies.size
    == marks.count(mark => mark is :by_proxy(_))
  claim balloted.count(seat => seat.vote is not none) + result.rejected_ballots.size
    == marks.count(mark => vote_in(mark) is not none)

  // There's a casting vote just if one is marked, and it's that member's, for that side.
  claim (result.casting_vote is none) == marks.all(mark => mark is not :casting(_))
  claim if result.casting_vote is some(outcome) {
    match outcome {
      :counted(chair, vote, _) => marks[chair] == :casting(vote)
      :set_aside(given, _) => is_casting_vote_of(given, roll, marks)
    }
  }

  papers = papers_of(roll, marks, holders)
  ruling = rule(roll, requirements, papers)

  // Each ballot is from whoever may cast it, unless the member's proxy was set aside.
  prove every ballot in papers.ballots {
    if roll.find(ballot.member) is some(at) and ruling.seats[at].presence != :absent {
      speaks_for(ballot, at, ruling.seats[at].presence, roll)
    }
  }

  ruling
}

spec fn vote_in(mark: Mark) -> Vote? {
  match mark {
    :absent | :casting(_) => none
    :in_person(vote) | :by_proxy(vote) => vote
  }
}

// Whether the proxy is from a member whose mark says "by proxy", to the holder in their row.
spec fn is_proxy_of(proxy: Proxy, roll: Roll, marks: [Mark], holders: [Text]) -> Bool {
  at = roll.find(proxy.member) else return false
  marks.get(at) is some(:by_proxy(_)) and holders.get(at) == proxy.holder
}

// Whether the ballot has the vote in its member's mark, and is cast by whoever that mark says.
spec fn is_ballot_of(ballot: Ballot, roll: Roll, marks: [Mark], holders: [Text]) -> Bool {
  at = roll.find(ballot.member) else return false
  match marks.get(at) {
    some(:in_person(vote)) => vote == ballot.vote and ballot.cast_by is none
    some(:by_proxy(vote)) => vote == ballot.vote and ballot.cast_by == holders.get(at)
    else => false
  }
}

spec fn is_casting_vote_of(given: CastingVote, roll: Roll, marks: [Mark]) -> Bool {
  at = roll.find(given.chair) else return false
  marks.get(at) == :casting(given.vote)
}

fn papers_of(roll: Roll, marks: [Mark], holders: [Text]) -> Papers {
  require marks.size == roll.members.size and holders.size == marks.size

  // Each paper comes from its own member's mark.
  claim every name in result.present {
    roll.find(name) is some(at) and marks[at] is :in_person(_) | :casting(_)
  }

  claim every proxy in result.proxies { is_proxy_of(proxy, roll, marks, holders) }
  claim every ballot in result.ballots { is_ballot_of(ballot, roll, marks, holders) }
  claim if result.casting_vote is some(given) { is_casting_vote_of(given, roll, marks) }

  // Each mark has its papers.
  claim every at, mark in marks {
    if mark is :in_person(_) | :casting(_) { result.present.has(roll.members[at].name) }
  }

  claim every at, mark in marks {
    if mark is :by_proxy(_) {
      any proxy in result.proxies { proxy.member == roll.members[at].name }
    }
  }

  claim every at, mark in marks {
    if vote_in(mark) is not none {
      any ballot in result.ballots { ballot.member == roll.members[at].name }
    }
  }

  claim result.proxies.size == marks.count(mark => mark is :by_proxy(_))
  claim result.ballots.size == marks.count(mark => vote_in(mark) is not none)
  claim (result.casting_vote is none) == marks.all(mark => mark is not :casting(_))

  var papers = Papers { present: [], ballots: [] }
  for at, mark in marks {
    invariant every proxy in papers.proxies { is_proxy_of(proxy, roll, marks, holders) }
    invariant every ballot in papers.ballots { is_ballot_of(ballot, roll, marks, holders) }

    member = roll.members[at].name
    match mark {
      :absent => {}
      :in_person(cast) => {
        papers.present.push(member)
        if cast is some(vote) { papers.ballots.push(Ballot { member, vote }) }
      }
      :by_proxy(cast) => {
        holder = holders[at]
        papers.proxies.push(Proxy { member, holder })
        if cast is some(vote) {
          papers.ballots.push(Ballot { member, vote, cast_by: holder })
        }
      }
      :casting(vote) => {
        papers.present.push(member)
        papers.casting_vote = CastingVote { chair: member, vote }
      }
    }
  }

  papers
}

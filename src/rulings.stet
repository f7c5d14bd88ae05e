// The library's main call, `rule`, which takes a motion from its paperwork to its ruling.
import ./attendance {
  Attendance, Proxy, VoidProxy, fails_only_at_limit, gave_proxy, held_by, is_marked_present,
  presences_after, regions_allow, voided,
}
import ./ballots { Ballot, Poll, RejectedBallot, chose, uncounted }
import ./casting { CastingOutcome, CastingVote, before_casting, cast, is_outcome_of }
import ./counts { Count, Requirements, carries, follows_from_hurdles, has_quorum, is_count_of }
import ./reversals { Reversal, is_out_of_reach, is_reversal_of, takes_at_least }
import ./rolls { Roll }
import ./seats { Seat, Stance, Vote, presences_in }

// What the organizers recorded for one motion. None of it has been validated.
pub data Papers {
  present: List<Text>,
  proxies: List<Proxy> = [],
  ballots: List<Ballot>,
  casting_vote: CastingVote? = none,
}

// Members and regions are given by their positions on the roll. There's no reversal if no change of
// votes would reverse the verdict. A casting vote that counted is in the chair's seat, and so in
// the count.
pub data Ruling {
  count: Count,
  reversal: Reversal?,
  seats: List<Seat>,
  strangers: List<Text>,
  void_proxies: List<VoidProxy>,
  rejected_ballots: List<RejectedBallot>,
  casting_vote: CastingOutcome? = none,
}

// Whatever is invalid in the papers is set aside and listed, so this always gives a ruling.
pub fn rule(roll: Roll, requirements: Requirements, papers: Papers) -> Ruling {
  // Each member has one seat, and so one vote at most.
  claim result.seats.size == roll.members.size
  claim result.count.tally.total() == roll.members.size
  claim every stance in Stance.all {
    result.count.tally.count(stance) == result.seats.count(seat => seat.stance() == stance)
  }

  // Each seat is what the papers say it is.
  claim every member, seat in result.seats {
    seat.region == roll.members[member].region
      and (seat.presence == :in_person) == is_marked_present(roll, papers.present, member)
  }

  claim every member, seat in result.seats {
    if seat.presence is :by_proxy(holder) {
      gave_proxy(roll, papers.proxies, member, holder)
        and is_marked_present(roll, papers.present, holder)
        and regions_allow(roll, requirements.proxies, member, holder)
    }
  }

  spec presences = presences_in(result.seats)
  claim every holder in 0..roll.members.size {
    held_by(presences, holder) <= requirements.proxies.max_held
  }

  claim every proxy in papers.proxies {
    fails_only_at_limit(proxy, roll, requirements.proxies, presences)
  }

  // The first usable proxy stands, and each of the others is listed with the reason that it's void.
  claim presences == presences_after(papers.proxies, roll, requirements.proxies, papers.present)
  claim result.void_proxies == voided(papers.proxies, roll, requirements.proxies, papers.present)
  claim result.seats.count(seat => seat.presence is :by_proxy(_)) + result.void_proxies.size
    == papers.proxies.size
  claim result.strangers == papers.present.filter(name => roll.find(name) is none)

  // Apart from a casting vote that counted, each seat's vote is the one on the member's ballots.
  spec balloted = before_casting(result.seats, result.casting_vote)
  claim every member, seat in balloted {
    every vote in Vote.all {
      (seat.vote == vote) == chose(vote, member, seat.presence, roll, papers.ballots)
    }
  }

  // Each ballot is either the vote in a seat, or is listed with the reason that it isn't.
  claim result.rejected_ballots == uncounted(papers.ballots, roll, balloted)
  claim balloted.count(seat => seat.vote is not none) + result.rejected_ballots.size
    == papers.ballots.size

  // A casting vote either counts, or is listed with the first reason that it doesn't.
  claim if papers.casting_vote is some(given) {
    result.casting_vote is some(outcome)
      and is_outcome_of(outcome, given, roll, requirements.quorum, balloted)
  } else {
    result.casting_vote is none
  }

  // One that counts is the chair's vote. It had a quorum, and puts its side ahead by exactly one.
  claim if result.casting_vote is some(:counted(chair, vote, tied_at)) {
    tally = result.count.tally
    result.count.verdict != :without_quorum and match vote {
      :yes => result.seats[chair].vote == :yes and tally.yes == tied_at + 1 and tally.no == tied_at
      :no => result.seats[chair].vote == :no and tally.no == tied_at + 1 and tally.yes == tied_at
    }
  }

  // Nobody's ballot gives way to a casting vote, not even the chair's.
  claim every member, seat in result.seats {
    every vote in Vote.all {
      if chose(vote, member, seat.presence, roll, papers.ballots) { seat.vote == vote }
    }
  }

  // The verdict is the one that those seats call for. `is_count_of` has these two as well, but they
  // are the library's main promise, so they're stated where its callers look.
  claim (result.count.verdict == :without_quorum)
    == not has_quorum(requirements.quorum, result.seats)
  claim (result.count.verdict == :carried) == carries(requirements, result.seats, roll.regions.size)

  // Each figure of the arithmetic is right too, and the figures lead to that verdict.
  claim is_count_of(result.count, requirements, result.seats, roll.regions.size)
  claim follows_from_hurdles(result.count)

  // There is a reversal whenever one is possible, and it's a real one.
  claim (result.reversal is none) == is_out_of_reach(requirements, result.seats, roll.regions.size)
  claim if result.reversal is some(reversal) {
    is_reversal_of(reversal, requirements, result.seats, roll.regions.size)
  }

  // No smaller set of changes, of any kind, would reverse the verdict.
  claim if result.reversal is some(reversal) {
    takes_at_least(reversal.members.size, requirements, result.seats, roll.regions.size)
  }

  attendance = Attendance.of(roll, requirements.proxies, papers.present, papers.proxies)
  poll = Poll.of(roll, attendance.presences, papers.ballots)
  var seats = take poll.seats, casting_vote: CastingOutcome? = none
  if papers.casting_vote is some(given) {
    casting_vote = cast(given, roll, requirements.quorum, edit seats)
  }

  Ruling {
    count: requirements.count(seats, roll.regions.size),
    reversal: Reversal.find(requirements, seats, roll.regions.size),
    seats,
    strangers: attendance.strangers,
    void_proxies: attendance.void_proxies,
    rejected_ballots: poll.rejected,
    casting_vote,
  }
}

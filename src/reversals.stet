// The vote changes that would reverse a verdict. The searches only propose them, and a recount
// here decides whether they do.
import ./counts { Count, Requirements, carries }
import ./defeat { fewest_to_defeat }
import ./rescue { fewest_to_carry }
import ./seats { Seat, Vote }

// If `members` had all voted `vote`, the count would have been `recount`.
pub data Reversal { members: List<Size>, vote: Vote, recount: Count }

// The seats if these members had voted this way. An absent member still has no vote.
fn revote(seats: [Seat], members: Set<Size>, vote: Vote) -> List<Seat> {
  claim result.size == seats.size
  claim every member, seat in result {
    seat.region == seats[member].region
      and seat.presence == seats[member].presence
      and seat.vote
        == if members.has(member) and seat.presence != :absent { vote } else { seats[member].vote }
  }

  List.filled_by(seats.size, member => {
    seat = seats[member]
    if members.has(member) and seat.presence != :absent { Seat { ..seat, vote } } else { seat }
  })
}

fn with_full_support(seats: [Seat]) -> List<Seat> {
  claim result.size == seats.size
  claim every member, seat in result {
    seat.region == seats[member].region
      and seat.presence == seats[member].presence
      and (seat.presence == :absent or seat.vote == :yes)
  }

  seats.map(seat => if seat.presence == :absent { seat } else { Seat { ..seat, vote: :yes } })
}

// Returns a smallest set of changes, or none if no change of votes would reverse the verdict.
pub fn Reversal.find(requirements: Requirements, seats: [Seat], region_count: Size) -> Reversal? {
  claim if result is some(reversal) {
    carries(requirements, revote(seats, Set.of(reversal.members), reversal.vote), region_count)
      != carries(requirements, seats, region_count)
  }

  claim if result is none {
    not carries(requirements, seats, region_count)
      and not carries(requirements, with_full_support(seats), region_count)
  }

  count = requirements.count(seats, region_count)
  carried = count.verdict == :carried
  if not carried
      and requirements.count(with_full_support(seats), region_count).verdict != :carried {
    return none
  }

  vote: Vote = if carried { :no } else { :yes }
  members = if carried {
    fewest_to_defeat(seats, count)
  } else {
    fewest_to_carry(requirements, seats, count) else panic("full support would carry it")
  }

  recount = requirements.count(revote(seats, Set.of(members), vote), region_count)
  if (recount.verdict == :carried) == carried { panic("the changes don't reverse the verdict") }
  Reversal { members, vote, recount }
}

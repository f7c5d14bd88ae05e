// Reads the marks in a motion's column, and rules on the papers that they stand for.
import ./attendance { Proxy }
import ./ballots { Ballot }
import ./counts { Requirements }
import ./names { name_key }
import ./rolls { Roll }
import ./rulings { Papers, Ruling, rule }
import ./seats { Vote }

// A blank means absent too, but a motion whose marks are all blank hasn't been put.
pub type Mark = blank | absent | in_person(vote: Vote?) | by_proxy(vote: Vote?)

pub fn Mark.read(cell: Str) -> Mark? {
  match name_key(cell) {
    "" => :blank
    "absent" => :absent
    "yes" => :in_person(:yes)
    "no" => :in_person(:no)
    "abstain" => :in_person(:abstain)
    "present" => :in_person(none)
    "yes by proxy" => :by_proxy(:yes)
    "no by proxy" => :by_proxy(:no)
    "abstain by proxy" => :by_proxy(:abstain)
    "present by proxy" => :by_proxy(none)
    else => none
  }
}

// `marks` and `holders` have an item for each member, in the roll's order.
pub fn rule_on_marks(
  roll: Roll,
  requirements: Requirements,
  marks: [Mark],
  holders: [Text],
) -> Ruling {
  require marks.size == roll.members.size and holders.size == marks.size

  rule(roll, requirements, papers_of(roll, marks, holders))
}

fn papers_of(roll: Roll, marks: [Mark], holders: [Text]) -> Papers {
  require marks.size == roll.members.size and holders.size == marks.size

  var papers = Papers { present: [], ballots: [] }
  for at, mark in marks {
    member = roll.members[at].name
    match mark {
      :blank | :absent => {}
      :in_person(cast) => {
        papers.present.push(member)
        if cast is some(vote) { papers.ballots.push(Ballot { member, vote }) }
      }
      :by_proxy(cast) => {
        holder = holders[at]
        papers.proxies.push(Proxy { member, holder })
        if cast is some(vote) {
          papers.ballots.push(Ballot { member, vote, cast_by: holder })
        }
      }
    }
  }

  papers
}

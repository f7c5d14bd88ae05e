import random
import ./attendance { ProxyRules }
import ./fixtures { Glyph, any_spelling, majority, needing, small_roll, with_regional_test }
import ./rolls { Entry }
import ./seats { Tally }

fn papers() -> Papers {
  Papers {
    present: ["Ann", "Cy", "Di"],
    proxies: [Proxy { member: "Bo", holder: "Ann" }],
    ballots: [
      Ballot { member: "Ann", vote: :yes },
      Ballot { member: "Bo", vote: :yes, cast_by: "Ann" },
      Ballot { member: "Cy", vote: :abstain },
      Ballot { member: "Di", vote: :no },
    ],
  }
}

fn allowing_proxies() -> Requirements {
  Requirements {
    ..needing("more than 1/2", quorum: "more than 1/2"),
    proxies: ProxyRules { max_held: 1 },
  }
}

test "a proxy vote can carry a motion" {
  ruling = rule(small_roll(), allowing_proxies(), papers())
  expect ruling.count.verdict == :carried
  expect ruling.count.tally == Tally { yes: 2, no: 1, abstain: 1, absent: 1 }
  expect ruling.reversal?.members == [0]
}

test "proxies aren't allowed unless the requirements say so" {
  ruling = rule(small_roll(), needing("more than 1/2"), papers())
  expect ruling.count.verdict == :failed
  expect ruling.void_proxies.map(void => void.fault) == [:not_allowed]
  expect ruling.rejected_ballots.map(rejected => rejected.fault) == [:no_proxy]
}

test "a member who turns up votes once, in place of their proxy" {
  var changed = papers()
  changed.present.push("Bo")
  changed.ballots.push(Ballot { member: "Bo", vote: :no })
  ruling = rule(small_roll(), allowing_proxies(), changed)
  expect ruling.count.tally == Tally { yes: 1, no: 2, abstain: 1, absent: 1 }
}

test "strangers and repeated names don't make a quorum" {
  padded = Papers { ..papers(), present: ["Ann", "ann", "Zed", "Di"] }
  ruling = rule(small_roll(), allowing_proxies(), padded)
  expect ruling.count.verdict == :without_quorum
  expect ruling.strangers == ["Zed"]
}

test "regions with no members at all still get a ruling" {
  roll = Roll.with_regions([], ["North", "South"])
  requirements =
    with_regional_test(needing("more than 1/2"), "at least 1/2", majority("at least 1/2"))
  ruling = rule(roll, requirements, papers())
  expect ruling.count.verdict == :without_quorum and ruling.reversal is none
  expect ruling.count.regional?.regions.size == 2
}

// Bo's yes, which Ann casts as his proxy, ties with Di's no. Ann is in the chair.
fn tied_papers(chairs_ballots: [Vote]) -> Papers {
  Papers {
    ..papers(),
    ballots: papers().ballots[1..] + chairs_ballots.map(vote => Ballot { member: "Ann", vote }),
    casting_vote: CastingVote { chair: "Ann", vote: :yes },
  }
}

test "a chair who holds a proxy can carry a tied motion" {
  ruling = rule(small_roll(), allowing_proxies(), tied_papers([]))
  expect ruling.casting_vote == :counted(0, :yes, 1)
  expect ruling == Ruling {
    ..rule(small_roll(), allowing_proxies(), papers()),
    casting_vote: ruling.casting_vote,
  }
}

test "a chair whose ballots were all set aside still has a casting vote" {
  ruling = rule(small_roll(), allowing_proxies(), tied_papers([:yes, :no]))
  expect ruling.casting_vote == :counted(0, :yes, 1)
  expect ruling.count.tally == Tally { yes: 2, no: 1, abstain: 1, absent: 1 }
  expect ruling.rejected_ballots.map(rejected => rejected.fault) == [:conflicting, :conflicting]
}

test "a chair whose ballot is counted gets no second vote" {
  own = each(Vote.all)
  var tied = tied_papers([own])
  if own != :abstain {
    tied.ballots[1] = Ballot { member: "Cy", vote: if own == :yes { :no } else { :yes } }
  }

  ruling = rule(small_roll(), allowing_proxies(), tied)
  expect ruling.casting_vote is some(:set_aside(_, :already_voted))
  expect ruling.count.verdict == :failed and ruling.seats[0].vote == own
  expect Ruling { ..ruling, casting_vote: none }
    == rule(small_roll(), allowing_proxies(), Papers { ..tied, casting_vote: none })
}

test "a name counts however it's spelled, in each place that it's typed" (
  surname: List<Glyph>,
  seed: u64,
) {
  var rng = random.new(seed), names = Glyph.all.map(initial => List.filled(1, initial) + surname)
  rng.shuffle(edit names)
  [chair, giver, voter, region, ..] = names else panic("there are enough names")
  entries = [chair, giver, voter].map(name => Entry {
    name: any_spelling(edit rng, name),
    region: any_spelling(edit rng, region),
  })

  roll = Roll.with_regions(entries, [any_spelling(edit rng, region)])
  typed = Papers {
    present: [any_spelling(edit rng, chair), any_spelling(edit rng, voter)],
    proxies: [
      Proxy { member: any_spelling(edit rng, giver), holder: any_spelling(edit rng, chair) },
    ],
    ballots: [
      Ballot {
        member: any_spelling(edit rng, giver),
        vote: :yes,
        cast_by: any_spelling(edit rng, chair),
      },
      Ballot { member: any_spelling(edit rng, voter), vote: :no },
      Ballot { member: any_spelling(edit rng, voter), vote: :no },
    ],
    casting_vote: CastingVote { chair: any_spelling(edit rng, chair), vote: :yes },
  }

  ruling = rule(roll, allowing_proxies(), typed)
  expect ruling.seats.map(seat => seat.stance()) == [:yes, :yes, :no]
  expect ruling.rejected_ballots.map(rejected => rejected.fault) == [:repeated]
}

type Name = ann | bo | cy | di | ed | zed

table Unseen       | text: Str {
  space            | " "
  tab              | "\t"
  line_break       | "\r\n"
  no_break_space   | "\u{a0}"
  zero_width_space | "\u{200b}"
  direction_mark   | "\u{200f}"
}

test "a blank cast_by gets exactly the ruling that none gets" (
  drawn: List<(Name, Vote, Name?, List<Unseen>)>,
) {
  var without = Papers { ..tied_papers([]), ballots: [] }, with_blanks = copy without
  for (member, vote, caster, unseen) in drawn {
    ballot = Ballot { member: member.name, vote, cast_by: caster?.name }
    blank = unseen.map(piece => piece.text).join("")
    without.ballots.push(ballot)
    with_blanks.ballots.push(Ballot { ..ballot, cast_by: ballot.cast_by else blank })
  }

  expect rule(small_roll(), allowing_proxies(), with_blanks)
    == rule(small_roll(), allowing_proxies(), without)
}

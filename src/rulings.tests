import ./attendance { ProxyRules }
import ./fixtures { majority, needing, small_roll, with_regions }
import ./seats { Tally }

fn papers() -> Papers {
  Papers {
    present: ["Ann", "Cy", "Di"],
    proxies: [Proxy { member: "Bo", holder: "Ann" }],
    ballots: [
      Ballot { member: "Ann", vote: :yes },
      Ballot { member: "Bo", vote: :yes, cast_by: "Ann" },
      Ballot { member: "Cy", vote: :abstain },
      Ballot { member: "Di", vote: :no },
    ],
  }
}

fn allowing_proxies() -> Requirements {
  Requirements {
    ..needing("more than 1/2", quorum: "more than 1/2"),
    proxies: ProxyRules { max_held: 1 },
  }
}

test "a proxy vote can carry a motion" {
  ruling = rule(small_roll(), allowing_proxies(), papers())
  expect ruling.count.verdict == :carried
  expect ruling.count.tally == Tally { yes: 2, no: 1, abstain: 1, absent: 1 }
  expect ruling.reversal?.members == [0]
}

test "proxies aren't allowed unless the requirements say so" {
  ruling = rule(small_roll(), needing("more than 1/2"), papers())
  expect ruling.count.verdict == :failed
  expect ruling.void_proxies.map(void => void.fault) == [:not_allowed]
  expect ruling.rejected_ballots.map(rejected => rejected.fault) == [:no_proxy]
}

test "a member who turns up votes once, in place of their proxy" {
  var changed = papers()
  changed.present.push("Bo")
  changed.ballots.push(Ballot { member: "Bo", vote: :no })
  ruling = rule(small_roll(), allowing_proxies(), changed)
  expect ruling.count.tally == Tally { yes: 1, no: 2, abstain: 1, absent: 1 }
}

test "strangers and repeated names don't make a quorum" {
  padded = Papers { ..papers(), present: ["Ann", "ann", "Zed", "Di"] }
  ruling = rule(small_roll(), allowing_proxies(), padded)
  expect ruling.count.verdict == :without_quorum
  expect ruling.strangers == ["Zed"]
}

test "regions with no members at all still get a ruling" {
  roll = Roll.with_regions([], ["North", "South"])
  requirements = with_regions(needing("more than 1/2"), "at least 1/2", majority("at least 1/2"))
  ruling = rule(roll, requirements, papers())
  expect ruling.count.verdict == :without_quorum and ruling.reversal is none
  expect ruling.count.regional?.regions.size == 2
}

import ./fixtures { majority, needing, seats_from, with_regional_test }

fn verdict(requirements: Requirements, letters: Str) -> Verdict {
  requirements.count(seats_from(letters), letters.count(" ") + 1).verdict
}

test "a tie fails a simple majority" {
  expect verdict(needing("more than 1/2"), "yynn") == :failed
  expect verdict(needing("more than 1/2"), "yyynn") == :carried
}

test "the base decides what abstaining, silence and absence do" {
  expect verdict(needing("at least 2/3", :yes_and_no), "yynas-") == :carried
  expect verdict(needing("at least 2/3", :yes_no_and_abstain), "yynas-") == :failed
  expect verdict(needing("at least 2/3", :yes_no_and_abstain), "yyns-") == :carried
  expect verdict(needing("at least 2/3", :present), "yyns-") == :failed
  expect verdict(needing("at least 2/3", :present), "yyn-") == :carried
  expect verdict(needing("at least 2/3", :membership), "yyn-") == :failed
}

test "a motion fails if everybody abstains" {
  expect verdict(needing("at least 2/3", each(Base.all)), "aaa") == :failed
}

test "unanimous support doesn't make up for a quorum" {
  requirements = needing("more than 1/2", quorum: "more than 1/2")
  expect verdict(requirements, "yyy---") == :without_quorum
  expect verdict(requirements, "yyya--") == :carried
  expect verdict(requirements, "") == :without_quorum
}

test "proxies count toward the quorum only if the orders say so" {
  var requirements = needing("more than 1/2", quorum: "at least 3")
  expect verdict(requirements, "ynp-") == :without_quorum
  requirements.quorum.counts_proxies = true
  expect verdict(requirements, "ynp-") == :carried
}

test "the arithmetic is kept" {
  count = needing("at least 2/3", quorum: "more than 1/2").count(seats_from("yyyypnnas--"), 1)
  expect count.quorum == Hurdle { count: 8, base: 11, needed: 6 }
  expect count.majority == Hurdle { count: 5, base: 7, needed: 5 }
}

test "a large majority fails without enough regions" {
  requirements =
    with_regional_test(needing("more than 1/2"), "more than 1/2", majority("more than 1/2"))
  expect verdict(requirements, "yyyyyyy yn n") == :failed
  expect verdict(requirements, "yyyyyyy yyn n") == :carried
}

test "every region but one fails without the overall majority" {
  requirements =
    with_regional_test(needing("more than 1/2"), "more than 1/2", majority("more than 1/2"))
  expect verdict(requirements, "y y nnn") == :failed
}

test "a region where nobody votes counts, and gives no support" {
  requirements =
    with_regional_test(needing("more than 1/2"), "more than 1/2", majority("at least 1/2"))
  expect verdict(requirements, each("yy --", "yy aa")) == :failed
}

test "a region's majority has a base of its own" {
  requirements = with_regional_test(
    needing("more than 1/2"),
    "at least 2",
    majority("more than 1/2", :membership),
  )
  count = requirements.count(seats_from("yy- ya-"), 2)
  expect count.majority == Hurdle { count: 3, base: 3, needed: 2 }
  expect count.regional?.regions.map(region => region.majority)
    == [Hurdle { count: 2, base: 3, needed: 2 }, Hurdle { count: 1, base: 3, needed: 2 }]
  expect count.verdict == :failed
}

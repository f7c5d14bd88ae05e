import ./fixtures { needing, seats_from }

fn verdict(requirements: Requirements, letters: Str) -> Verdict {
  requirements.count(seats_from(letters)).verdict
}

test "a tie fails a simple majority" {
  expect verdict(needing("more than 1/2"), "yynn") == :failed
  expect verdict(needing("more than 1/2"), "yyynn") == :carried
}

test "the base decides what abstaining, silence and absence do" {
  expect verdict(needing("at least 2/3", :yes_and_no), "yynas-") == :carried
  expect verdict(needing("at least 2/3", :yes_no_and_abstain), "yynas-") == :failed
  expect verdict(needing("at least 2/3", :yes_no_and_abstain), "yyns-") == :carried
  expect verdict(needing("at least 2/3", :present), "yyns-") == :failed
  expect verdict(needing("at least 2/3", :present), "yyn-") == :carried
  expect verdict(needing("at least 2/3", :membership), "yyn-") == :failed
}

test "a motion fails if everybody abstains" {
  expect verdict(needing("at least 2/3", each(Base.all)), "aaa") == :failed
}

test "unanimous support doesn't make up for a quorum" {
  requirements = needing("more than 1/2", quorum: "more than 1/2")
  expect verdict(requirements, "yyy---") == :without_quorum
  expect verdict(requirements, "yyya--") == :carried
  expect verdict(requirements, "") == :without_quorum
}

test "proxies count toward the quorum only if the orders say so" {
  var requirements = needing("more than 1/2", quorum: "at least 3")
  expect verdict(requirements, "ynp-") == :without_quorum
  requirements.quorum.counts_proxies = true
  expect verdict(requirements, "ynp-") == :carried
}

test "the arithmetic is kept" {
  count = needing("at least 2/3", quorum: "more than 1/2").count(seats_from("yyyypnnas--"))
  expect count.quorum == Hurdle { count: 8, base: 11, needed: 6 }
  expect count.majority == Hurdle { count: 5, base: 7, needed: 5 }
}

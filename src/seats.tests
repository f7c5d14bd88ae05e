fn seats_of(count: Size, presence: Presence, vote: Vote?) -> List<Seat> {
  List.filled(count, Seat { region: 0, presence, vote })
}

test "each base takes in the members that it names" {
  tally = Tally.of(
    seats_of(1, :in_person, :yes)
      + seats_of(2, :by_proxy(0), :no)
      + seats_of(4, :in_person, :abstain)
      + seats_of(8, :by_proxy(0), none)
      + seats_of(16, :absent, none)
  )
  expect tally == Tally { yes: 1, no: 2, abstain: 4, silent: 8, absent: 16 }
  expect tally.size_of(:yes_and_no) == 3
  expect tally.size_of(:yes_no_and_abstain) == 7
  expect tally.size_of(:present) == 15
  expect tally.size_of(:membership) == 31
}

expect Tally.of([]) == Tally {}

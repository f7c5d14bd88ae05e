// The thresholds that standing orders set, such as "at least 2/3", in exact arithmetic.

pub type Positive = Int where it >= 1

pub table Comparison | words: Str {
  more_than          | "more than"
  at_least           | "at least"
}

// A share of some base. One that nobody could reach, such as "more than 1/1", can't be made.
pub data Share { comparison: Comparison, numerator: Positive, denominator: Positive }
  where numerator < denominator or (numerator == denominator and comparison == :at_least)

// The definition that the claims use. Nobody is never enough, though 0 is "at least 2/3" of 0.
pub spec fn reaches(share: Share, count: Int, base: Int) -> Bool {
  count > 0 and match share.comparison {
    :more_than => count * share.denominator > share.numerator * base
    :at_least => count * share.denominator >= share.numerator * base
  }
}

// The value whole + remainder / denominator, where the denominator is the share's.
pub data MixedNumber { whole: Size, remainder: Int }

// Returns this share of the base, with nothing rounded.
pub fn Share.of_base(self, base: Size) -> MixedNumber {
  claim result.whole * @denominator + result.remainder == @numerator * base
  claim 0 <= result.remainder < @denominator

  product = i128(@numerator) * base
  MixedNumber { whole: Size(product / @denominator), remainder: Int(product % @denominator) }
}

// Returns the smallest count that reaches this share of the base.
pub fn Share.needed(self, base: Size) -> Positive {
  claim every count: Int { (count >= result) == reaches(self, count, base) }

  // Everybody is always enough.
  claim if base > 0 { result <= base }

  exact = @of_base(base)
  is_exact_enough = @comparison == :at_least and exact.remainder == 0 and exact.whole > 0
  if is_exact_enough { exact.whole } else { exact.whole + 1 }
}

Share is Shown {
  fn text(self) -> Text { "{@comparison.words} {@numerator}/{@denominator}" }
}

pub Share is FromText {
  misfit = "must be a share that can be reached, like \"more than 1/2\" or \"at least 2/3\""

  fn read(text: Str) -> Share? {
    comparison = try Comparison.all.first_where(each => text.starts_with("{each.words} "))
    (top, bottom) = text[comparison.words.size + 1..].cut('/')
    numerator = try read_positive(top)
    denominator = try read_positive(try bottom)
    if numerator > denominator { return none }
    if numerator == denominator and comparison == :more_than { return none }
    Share { comparison, numerator, denominator }
  }
}

// A quorum or a number of regions, which standing orders may give as a share or a fixed number.
pub type Minimum = share(Share) | number(Positive)

pub spec fn meets(minimum: Minimum, count: Int, base: Int) -> Bool {
  match minimum {
    :share(share) => reaches(share, count, base)
    :number(number) => count >= number
  }
}

// Returns the smallest count that meets this minimum.
pub fn Minimum.needed(self, base: Size) -> Positive {
  claim every count: Int { (count >= result) == meets(self, count, base) }

  match self {
    :share(share) => share.needed(base)
    :number(number) => number
  }
}

Minimum is Shown {
  fn text(self) -> Text {
    match self {
      :share(share) => "{share}"
      :number(number) => "at least {number}"
    }
  }
}

pub Minimum is FromText {
  misfit = "must be a share or a number, like \"more than 1/2\" or \"at least 40\""

  fn read(text: Str) -> Minimum? {
    if Share.read(text) is some(share) { return :share(share) }
    :number(try read_positive(try text.strip_prefix("at least ")))
  }
}

fn read_positive(digits: Str) -> Positive? { Positive.of(try digits.parse_digits(10)) }

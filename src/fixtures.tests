// Short ways to write seats, requirements and names in tests.
import random
import ./counts { Majority, Quorum, RegionalSupport, Requirements }
import ./rolls { Entry, Roll }
import ./seats { Base, Seat }
import ./shares { Minimum, Share }

// Each letter is a member: y, n and a voted yes, no and abstain, s was silent, p voted yes by
// proxy, and - was absent. A space starts the next region.
pub fn seats_from(letters: Str) -> List<Seat> {
  var seats = List<Seat>(), region = 0
  for letter in letters.bytes {
    match letter {
      ' ' => region += 1
      'y' => seats.push(Seat { region, presence: :in_person, vote: :yes })
      'n' => seats.push(Seat { region, presence: :in_person, vote: :no })
      'a' => seats.push(Seat { region, presence: :in_person, vote: :abstain })
      's' => seats.push(Seat { region, presence: :in_person })
      'p' => seats.push(Seat { region, presence: :by_proxy(0), vote: :yes })
      '-' => seats.push(Seat { region, presence: :absent })
      else => panic("not a seat")
    }
  }

  seats
}

pub fn minimum(text: Str) -> Minimum { Minimum.read(text) else panic("not a minimum") }

pub fn majority(share: Str, base: Base = :yes_and_no) -> Majority {
  Majority { share: Share.read(share) else panic("not a share"), base }
}

pub fn needing(share: Str, base: Base = :yes_and_no, quorum: Str = "at least 1") -> Requirements {
  Requirements {
    quorum: Quorum { minimum: minimum(quorum), counts_proxies: false },
    majority: majority(share, base),
  }
}

pub fn with_regional_test(
  requirements: Requirements,
  regions: Str,
  within: Majority,
) -> Requirements {
  Requirements {
    ..requirements,
    regional: RegionalSupport { regions: minimum(regions), majority: within },
  }
}

// Ann, Bo and Cy are from the North, and Di and Ed from the South.
pub fn small_roll() -> Roll {
  north = ["Ann", "Bo", "Cy"].map(name => Entry { name, region: "North" })
  south = ["Di", "Ed"].map(name => Entry { name, region: "South" })
  Roll.new(north + south) catch _ { panic("the roll is valid") }
}

// Each row has the ways to type what a reader takes for one character, and no two rows are alike.
pub table Glyph | spellings: Str {
  apostrophe    | "' \u{2018} \u{2019} \u{2bc}"
  backtick      | "`"
  alpha         | "α Α ά Ά α\u{301} \u{1f71} ὰ ᾶ Ἀ ἅ α\u{200b}\u{301}"
  iota          | "ι Ι ί ϊ Ϊ ΐ Ι\u{308}\u{301} ι\u{344}"
  sigma         | "σ ς Σ"
  latin_a       | "a A"
  latin_a_acute | "á Á a\u{301}"
  latin_i       | "i I ı İ"
  latin_i_dots  | "ï Ï i\u{308}"
  cyrillic_ie   | "е Е"
  cyrillic_io   | "ё Ё е\u{308}"
}

pub fn any_spelling(edit rng: random.Rng, name: [Glyph]) -> Text {
  name
    .map(glyph => "{rng.choice(glyph.spellings.words().list()) else panic("it has a spelling")}")
    .join("")
}

// Looks through every character of Unicode.
pub fn chars_where(is_wanted: fn(Char) -> Bool) -> List<Char> {
  var chars = List<Char>()
  for code in 0..=0x10_ffff {
    if Char.of(u32(code)) is some(char) and is_wanted(char) { chars.push(char) }
  }

  chars
}

pub fn all_chars() -> List<Char> { chars_where(_ => true) }

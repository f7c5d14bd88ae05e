// Reads a sitting from JSON, and rules on each of its motions. README.md describes the format.
import json { Json }
import ./attendance { Proxy }
import ./ballots { Ballot }
import ./casting { CastingVote }
import ./counts { Requirements }
import ./motions { RuledMotion }
import ./rolls { Entry, RegionError, Roll, RollError }
import ./rulings { Papers, rule }

data SittingFile is Json {
  standing_orders: Map<Text, Requirements>,
  regions: List<Text>?,
  roll: List<Entry>,
  present: List<Text>,
  proxies: List<Proxy> = [],
  motions: List<Motion>,
}

// People come and go, so a motion may have lists of its own, which replace the sitting's.
data Motion {
  title: Text,
  kind: Text,
  present: List<Text>?,
  proxies: List<Proxy>?,
  ballots: List<Ballot>,
  casting_vote: CastingVote?,
}

pub data Sitting { roll: Roll, motions: List<RuledMotion> }

pub data UnknownKind { title: Text, kind: Text }

pub UnknownKind is Shown {
  fn text(self) -> Text {
    "\"{@title}\" is of the kind \"{@kind}\", which the standing orders don't have"
  }
}

pub fn Sitting.from_json(source: [u8]) -> Sitting
    fails json.Error | RollError | RegionError | UnknownKind {
  // An unknown field is refused, or a misspelled "regional" would silently drop that test.
  file = json.decode_strict<SittingFile>(source)
  roll = Roll.of(file.roll, file.regions)

  var motions = List<RuledMotion>()
  for motion in file.motions {
    requirements = file.standing_orders.get(motion.kind)
      else fail UnknownKind { title: motion.title, kind: motion.kind }
    papers = Papers {
      present: motion.present else copy file.present,
      proxies: motion.proxies else copy file.proxies,
      ballots: motion.ballots,
      casting_vote: motion.casting_vote,
    }

    ruling = rule(roll, requirements, papers)
    motions.push(RuledMotion { title: motion.title, kind: motion.kind, requirements, ruling })
  }

  Sitting { roll, motions }
}

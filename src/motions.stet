// A motion as it's reported. The readers of JSON and of sheets both end here.
import ./counts { Requirements }
import ./rulings { Ruling }

pub data RuledMotion { title: Text, kind: Text, requirements: Requirements, ruling: Ruling }

// A sheet may be read between votes, whereas JSON has only motions that were put.
pub type SheetMotion = ruled(RuledMotion) | not_yet_put(title: Text, kind: Text)

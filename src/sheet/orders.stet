// Reads the JSON that goes with a sheet: the standing orders, and any list of regions.
import json { Json }
import ../counts { Requirements }

pub data OrdersFile is Json { standing_orders: Map<Text, Requirements>, regions: List<Text>? }

// The JSON has fields that the sheet takes the place of.
pub data ExtraFields { names: List<Text> }

pub ExtraFields is Shown {
  fn text(self) -> Text {
    "with a sheet, the JSON can't have {@names.map(name => "\"{name}\"").join(" or ")}"
  }
}

pub fn read_orders(source: [u8]) -> OrdersFile fails json.Error | ExtraFields {
  json.decode_strict<OrdersFile>(source) catch e {
    // The decoder refuses these fields, but doesn't name them.
    document = json.parse(source) catch _ { fail e }
    replaced: List<Text> = ["roll", "present", "proxies", "motions"]
    names = replaced.filter(name => document.root().get(name) is not none)
    if names.is_empty() { fail e }
    fail ExtraFields { names }
  }
}

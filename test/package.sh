#!/bin/sh
# Adds the library to a new project, as its users would, and calls it from there.
set -e

library=$(dirname "$0")/..
stet new user tool empty > log
cd user
stet add "$library" youth/carry

cat > src/main.stet <<'END'
import youth/carry { Sitting, report }

const source: [u8] = embed "sitting.json"

fn main() {
  sitting = Sitting.from_json(source)
  Console.print(report(sitting.roll, sitting.motions[0], has_roll_call: false))
}
END
cp "$library/examples/sitting.json" src
stet run > out
grep -qx 'CARRIED: Free buses for under-18s (ordinary)' out

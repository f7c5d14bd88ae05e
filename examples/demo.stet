// Rules on one motion through the library, with no file. It sees only what another project would,
// which imports the library by the name that it was added under, such as youth/carry.
import carry { Ballot, Entry, Majority, Papers, Quorum, Requirements, Roll, Share, rule }

fn main() {
  entries = ["Ann", "Bo", "Cy"].map(name => Entry { name, region: "North" })
  roll = Roll.with_regions(entries, ["North"])
  requirements = Requirements {
    quorum: Quorum { minimum: :number(2), counts_proxies: false },
    majority: Majority {
      share: Share { comparison: :at_least, numerator: 2, denominator: 3 },
      base: :membership,
    },
  }

  papers = Papers {
    present: ["Ann", "Bo"],
    ballots: [Ballot { member: "Ann", vote: :yes }, Ballot { member: "Bo", vote: :abstain }],
  }

  ruling = rule(roll, requirements, papers)
  Console.print("The verdict is: {ruling.count.verdict.name}")
  if ruling.reversal is some(reversal) {
    names = reversal.members.map(member => roll.members[member].name).join(", ")
    Console.print("It would be reversed by a {reversal.vote.name} from: {names}")
  }
}

// Runs the real main on a simulated machine. The tests here try its options and files, and those in
// command/ use the same helpers to try what it prints.
import server/scenarios { CommandResult, run_command }
import ./samples { example_orders, example_sitting, ordinary_orders }

// The machine has the example as sitting.json, and `orders` and `sheet` as orders.json and
// sheet.csv.
pub fn run_carry(
  arguments: Str,
  input: [u8] = [],
  orders: [u8] = [],
  sheet: [u8] = [],
) -> CommandResult {
  files = [("sitting.json", example_sitting.bytes), ("orders.json", orders), ("sheet.csv", sheet)]
  var result: CommandResult? = none
  scenarios.run(main, autostart: false, files: files, () => {
    result = run_command(arguments, input)
  })

  result else panic("the command was run")
}

pub fn run_on_json(sitting: [u8], options: Str = "") -> CommandResult {
  run_carry(options, input: sitting)
}

pub fn run_on_sheet(
  sheet: [u8],
  orders: [u8] = ordinary_orders,
  options: Str = "",
) -> CommandResult {
  run_carry("orders.json --sheet sheet.csv {options}", orders: orders, sheet: sheet)
}

// Checks that the command succeeded, with no message.
pub fn output_of(result: CommandResult) -> Text {
  expect result.exit_code == 0 and result.stderr == ""
  result.stdout
}

pub fn refused_with(messages: Text) -> CommandResult {
  CommandResult { exit_code: 1, stderr: messages }
}

pub fn reports_in(output: Str) -> List<Text> {
  output.split_text("\n{"=".repeat(80)}\n").map(part => "{part}")
}

test "each motion gets a verdict, from a file or from standard input" with scenarios {
  result = run_carry("sitting.json")
  expect result.exit_code == 0
  expect result.stdout.starts_with("CARRIED: Free buses")
  expect result.stdout.contains("\nFAILED: Two-year terms")
  expect result.stdout.contains("\nWITHOUT QUORUM: Pizza")
  expect run_on_json(example_sitting) == result
}

test "--brief leaves out the roll calls" with scenarios {
  expect run_carry("sitting.json").stdout.count("Roll call:") == 3
  expect run_carry("sitting.json --brief").stdout.count("Roll call:") == 0
}

test "a wrong option is refused, and nothing is ruled on" with scenarios {
  result = run_carry("sitting.json --short")
  expect result.exit_code == 2 and result.stdout == ""
  expect result.stderr.contains("--short")
}

test "a missing file is reported" with scenarios {
  expect run_carry("x")
    == CommandResult { exit_code: 2, stderr: "carry: \"x\": no such file or folder\n" }
}

test "a sheet that can't be opened is reported" with scenarios {
  expect run_carry("--sheet x", input: example_orders)
    == CommandResult { exit_code: 2, stderr: "carry: \"x\": no such file or folder\n" }
  expect run_carry("orders.json --sheet missing.csv", orders: ordinary_orders)
    == CommandResult { exit_code: 2, stderr: "carry: \"missing.csv\": no such file or folder\n" }
}

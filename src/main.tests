// These tests run the real main on a simulated machine. So do those in commands/, which has a file
// for each topic.
import server/scenarios { CommandResult, run_command, start_command }
import ./runs { scenario_of }

const harbor: Str = embed "../examples/harbor.txt"
const harbor_output: Str = embed "../test/golden/harbor.out"
const morning: Str = embed "../examples/morning.txt"
const readme: Str = embed "../README.md"

with scenarios

// Sets up a machine that has the example script in the file `harbor`.
pub fn with_tool(scene: fn()) {
  scenarios.run(main, autostart: false, files: [("harbor", harbor)], scene)
}

// Runs one command on such a machine of its own.
pub fn lategate(arguments: Str, input: Str = "") -> CommandResult {
  var ended = CommandResult {}
  with_tool(() => { ended = run_command(arguments, input: input) })
  ended
}

// Plays a script on a perfect network.
pub fn play(story: Str, options: Str = "") -> CommandResult {
  lategate("play - --loss 0 --repeat 0 --max-delay 1s {options}", story)
}

test "the example script" {
  expect lategate("play harbor") == CommandResult { stdout: harbor_output }
}

// The text as README.md sets it off: indented, between a colon and a blank line.
fn as_block(text: Str) -> Text {
  lines = text.lines().map(line => if line.is_empty() { "\n" } else { "    {line}\n" })
  ":\n\n{lines.join("")}\n"
}

test "README.md shows its first example's whole script and output" {
  result = lategate("play -", input: morning)
  expect result.exit_code == 0
  expect readme.contains(as_block(morning)) and readme.contains(as_block(result.stdout))
}

test "a seed repeats its run, and a silenced gate holds up only its own garage" {
  command = "run --quiet --visits 30 --hours 2 --garages 2 --gates 2 --silence G2.1"
  result = lategate(command)
  expect result.exit_code == 0 and result == lategate(command)
  expect result != lategate("{command} --seed 2")
  expect result.stdout.count("by gate") == 1 and result.stdout.contains("by gate G2.1")
  expect lategate("run --silence R1")
    == CommandResult { exit_code: 2, stderr: "lategate: --silence: there's no gate named R1\n" }
}

test "a seed gives the run that it always has" {
  stdout = """
    At 19:16:32
      garage  final before  stays  no exit  no entry  corrections  parked  waiting  to arrive
      G1          19:15:30    100        0         0           37       0        0          0
      G2          19:15:30     93        0         0           47       0        0          0
      G3          19:13:30    107        0         0           38       0        0          0

    Messages: 22502 sent, 7058 lost, 1534 repeated
    The audit passed.

    """
  plan = "--visits 300 --hours 4 --missed 0 --late 20 --misread 10 --crashes 30"
  expect lategate("run --quiet --seed 7 {plan} --loss 30") == CommandResult { stdout }
}

test "--loss and --repeat each set their own fault" {
  // One gate sends a watermark every 30 seconds.
  input = "garage g on r has a\n"
  expect lategate("play - --until 0:05 --loss 0 --repeat 100", input: input).stdout
    .contains("11 sent, 0 lost, 11 repeated")
  expect lategate("play - --until 0:05 --loss 100 --repeat 0", input: input).stdout
    .contains("11 sent, 11 lost, 0 repeated")
}

test "--help describes the command that it follows" {
  result = lategate("run --help")
  expect result.exit_code == 0 and result.stderr == ""
  expect result.stdout.starts_with("usage: lategate run [options]\nrun on made-up traffic\n")
}

test "output that nobody reads is reported as lost, and exits with 3" {
  with_tool(() => {
    process = start_command(each("play harbor", "--help"), has_piped_output: true)
    process.close_output()
    expect process.wait_for_exit(1m) == 3
    expect process.stderr().starts_with("lategate: output was lost")
  })
}

// An honest run never fails its audit, so this one has the operator miss every line.
fn main_with_forged_outcome() -> u8 {
  scenario = scenario_of(harbor)
  var outcome = simulation.run(scenario, Faults {}, 1) catch _ { panic("too long") }
  outcome.notices.clear()
  present(scenario.layout, outcome, is_quiet: true)
}

test "a failed audit is reported after the summary, and exits with 1" {
  scenarios.run(main_with_forged_outcome, autostart: false, () => {
    result = run_command("")
    expect result.exit_code == 1
    expect result.stderr
      == "lategate: the audit failed: the ledger differs from the lines that the operator was shown\n"
    expect result.stdout.starts_with("At 18:00:04\n") and not result.stdout.contains("passed")
  })
}

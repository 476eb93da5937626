// These tests run the real main on a simulated machine.
import server/scenarios { CommandResult, run_command, start_command, write_file }
import ./runs { scenario_of }

const harbor: Str = embed "../examples/harbor.txt"
const harbor_output: Str = embed "../test/golden/harbor.out"
const perfect_network: Str = "--loss 0 --repeat 0 --max-delay 1s"

fn with_tool(scene: fn()) {
  scenarios.run(main, autostart: false, files: [("harbor", harbor)], scene)
}

// Runs one command on a machine of its own, which has the example script in the file `harbor`.
pub fn lategate(arguments: Str, input: Str = "") -> CommandResult {
  var ended = CommandResult {}
  with_tool(() => { ended = run_command(arguments, input: input) })
  ended
}

// Plays a script on a perfect network.
pub fn play(story: Str, options: Str = "") -> CommandResult {
  lategate("play - --loss 0 --repeat 0 --max-delay 1s {options}", story)
}

test "the example script" with scenarios {
  with_tool(() => {
    expect run_command("play harbor") == CommandResult { stdout: harbor_output }
  })
}

test "bad input is refused" with scenarios {
  with_tool(() => {
    expect run_command("play -", input: "garage g on r has a\n1:00 b entry X\n") == CommandResult {
      exit_code: 2,
      stderr: "lategate: line 2: no garage line above declares that gate or reconciler\n",
    }

    expect run_command("play -", input: "")
      == CommandResult { exit_code: 2, stderr: "lategate: the script has no garage\n" }
    write_file("latin1", [0xe9])
    expect run_command("play latin1")
      == CommandResult { exit_code: 2, stderr: "lategate: the script isn't UTF-8\n" }
    expect run_command("play nowhere").exit_code == 2
    expect run_command("play harbor --loss 101").exit_code == 2
    expect run_command("play harbor --max-delay 0s").exit_code == 2
    expect run_command("play harbor --until noon").exit_code == 2
  })
}

test "a seed repeats its run, and a silenced gate holds up only its own garage" with scenarios {
  with_tool(() => {
    command = "run --quiet --visits 30 --hours 2 --garages 2 --gates 2 --silence G2.1"
    result = run_command(command)
    expect result.exit_code == 0 and result == run_command(command)
    expect result != run_command("{command} --seed 2")
    expect result.stdout.count("by gate") == 1 and result.stdout.contains("by gate G2.1")
    expect run_command("run --silence R1")
      == CommandResult { exit_code: 2, stderr: "lategate: --silence: there's no gate named R1\n" }
  })
}

// An honest run never fails its audit, so this one has the operator miss every line.
fn main_with_forged_outcome() -> u8 {
  scenario = scenario_of(harbor)
  var outcome = simulation.run(scenario, Faults {}, 1) catch _ { panic("too long") }
  outcome.notices.clear()
  present(scenario.layout, outcome, is_quiet: true)
}

test "a failed audit is reported after the summary, and exits with 1" with scenarios {
  scenarios.run(main_with_forged_outcome, autostart: false, () => {
    result = run_command("")
    expect result.exit_code == 1
    expect result.stderr
      == "lategate: the audit failed: the ledger differs from the lines that the operator was shown\n"
    expect result.stdout.starts_with("At 18:00:04\n") and not result.stdout.contains("passed")
  })
}

test "--loss and --repeat each set their own fault" with scenarios {
  with_tool(() => {
    // One gate sends a watermark every 30 seconds.
    input = "garage g on r has a\n"
    expect run_command("play - --until 0:05 --loss 0 --repeat 100", input: input).stdout
      .contains("11 sent, 0 lost, 11 repeated")
    expect run_command("play - --until 0:05 --loss 100 --repeat 0", input: input).stdout
      .contains("11 sent, 11 lost, 0 repeated")
  })
}

test "output that nobody reads is reported as lost, and exits with 3" with scenarios {
  with_tool(() => {
    process = start_command(each("play harbor", "--help"), has_piped_output: true)
    process.close_output()
    expect process.wait_for_exit(1m) == 3
    expect process.stderr().starts_with("lategate: output was lost")
  })
}

test "--help describes the command that it follows" with scenarios {
  with_tool(() => {
    result = run_command("run --help")
    expect result.exit_code == 0 and result.stderr == ""
    expect result.stdout.starts_with("usage: lategate run [options]\nrun on made-up traffic\n")
  })
}

fn refusal(end: Str) -> CommandResult {
  CommandResult {
    exit_code: 2,
    stderr: "lategate: the run would end at {end}, and the limit is 10000:00:00\n",
  }
}

test "a run that would end a second past the limit is refused" with scenarios {
  with_tool(() => {
    expect run_command("run --garages 1 --gates 1 --until 10000:00:01") == refusal("10000:00:01")
  })
}

test "so is one that a script, --hours or --max-delay makes too long" with scenarios {
  with_tool(() => {
    start = "garage harbor on r1 has north south\n08:00 north entry A\n"
    expect run_command("play -", input: "{start}20270106:00 south exit A\n")
      == refusal("20270107:04:00")
    for outage in ["south cut", "south crash", "r1 crash after-saving"] {
      expect run_command("play -", input: "{start}9:00 {outage} until 9998:56:01")
        == refusal("10000:00:01")
    }

    expect run_command("play - --max-delay 2500h", input: start) == refusal("10009:00:00")
    expect run_command("run --hours 20000 --visits 0 --crashes 0 --cuts 0 --silence G1.1")
      == refusal("10001:04:00")
  })
}

test "--until may stop a run short of times that are past the limit" with scenarios {
  with_tool(() => {
    input = "garage g on r has a\n20270106:00 a exit A\n"
    for command in ["play -", "play - --max-delay 2500h", "run --hours 20000"] {
      result = run_command("{command} --quiet --until 0:05", input: input)
      expect result.exit_code == 0 and result.stdout.starts_with("At 00:05:00\n")
    }
  })
}

test "a # in a plate is refused, and doesn't make two cars one" with scenarios {
  with_tool(() => {
    input = """
      garage harbor on r1 has north south
      08:00 north entry TEMP#1
      08:30 north entry TEMP#2
      09:00 south exit TEMP#1
      """
    expect run_command("play - {perfect_network}", input: input) == CommandResult {
      exit_code: 2,
      stderr: "lategate: line 2: a comment needs a space before its #\n",
    }
  })
}

test "a comment starts a line or follows a space, and may hold a # or an invisible character"
    with scenarios {
  with_tool(() => {
    input = """
      \u{feff}garage harbor on r1 has north south
      #No space is needed here.
      08:00 north entry AB123 # pasted\u{200b} from ticket#4
      09:00 south exit AB123\t#paid
      """
    stdout = """
      09:00:31  harbor #1  stay      AB123  in 08:00:00 north, out 09:00:00 south

      At 10:00:04
        garage  final before  stays  no exit  no entry  corrections  parked  waiting  to arrive
        harbor      10:00:00      1        0         0            0       0        0          0

      Messages: 2404 sent, 0 lost, 0 repeated
      The audit passed.

      """
    expect run_command("play - {perfect_network}", input: input) == CommandResult { stdout }
  })
}

test "a plate with an invisible character is refused, in an edit too" with scenarios {
  with_tool(() => {
    start = "garage harbor on r1 has north south\n"
    pasted = "{start}08:00 north entry AB123\n09:00 south exit AB123\u{200b}\n"
    expect run_command("play - {perfect_network}", input: pasted) == CommandResult {
      exit_code: 2,
      stderr: "lategate: line 3: a plate has the invisible character U+200B\n",
    }

    amendment = "09:00 north amend entry AB1O8 at 08:00 to AB\u{ad}108\u{3164}"
    amended = "{start}08:00 north entry AB1O8\n{amendment}\n"
    expect run_command("play - {perfect_network}", input: amended) == CommandResult {
      exit_code: 2,
      stderr: "lategate: line 3: a plate has the invisible character U+00AD\n",
    }
  })
}

// Which scripts and options are refused as bad input, and which just pass.
import server/scenarios { CommandResult, run_command, write_file }
import /src/main { lategate, play, with_tool }

with scenarios

test "bad input is refused" {
  with_tool(() => {
    expect run_command("play -", input: "garage g on r has a\n1:00 b entry X\n") == CommandResult {
      exit_code: 2,
      stderr: "lategate: line 2: no garage line above declares that gate or reconciler\n",
    }

    expect run_command("play -", input: "")
      == CommandResult { exit_code: 2, stderr: "lategate: the script has no garage\n" }
    write_file("latin1", [0xe9])
    expect run_command("play latin1")
      == CommandResult { exit_code: 2, stderr: "lategate: the script isn't UTF-8\n" }
    expect run_command("play nowhere").exit_code == 2
    expect run_command("play harbor --loss 101").exit_code == 2
    expect run_command("play harbor --max-delay 0s").exit_code == 2
    expect run_command("play harbor --until noon").exit_code == 2
  })
}

test "a # in a plate is refused, and doesn't make two cars one" {
  input = """
    garage harbor on r1 has north south
    08:00 north entry TEMP#1
    08:30 north entry TEMP#2
    09:00 south exit TEMP#1
    """
  expect play(input) == CommandResult {
    exit_code: 2,
    stderr: "lategate: line 2: a comment needs a space before its #\n",
  }
}

test "a comment starts a line or follows a space, and may hold a # or an invisible character" {
  input = """
    \u{feff}garage harbor on r1 has north south
    #No space is needed here.
    08:00 north entry AB123 # pasted\u{200b} from ticket#4
    09:00 south exit AB123\t#paid
    """
  stdout = """
    09:00:31  harbor #1  stay      AB123  in 08:00:00 north, out 09:00:00 south

    At 10:00:04
      garage  final before  stays  no exit  no entry  corrections  parked  waiting  to arrive
      harbor      10:00:00      1        0         0            0       0        0          0

    Messages: 2404 sent, 0 lost, 0 repeated
    The audit passed.

    """
  expect play(input) == CommandResult { stdout }
}

test "a plate with an invisible character is refused, in an edit too" {
  start = "garage harbor on r1 has north south\n"
  pasted = "{start}08:00 north entry AB123\n09:00 south exit AB123\u{200b}\n"
  expect play(pasted) == CommandResult {
    exit_code: 2,
    stderr: "lategate: line 3: a plate has the invisible character U+200B\n",
  }

  amendment = "09:00 north amend entry AB1O8 at 08:00 to AB\u{ad}108\u{3164}"
  amended = "{start}08:00 north entry AB1O8\n{amendment}\n"
  expect play(amended) == CommandResult {
    exit_code: 2,
    stderr: "lategate: line 3: a plate has the invisible character U+00AD\n",
  }
}

fn refusal(end: Str) -> CommandResult {
  CommandResult {
    exit_code: 2,
    stderr: "lategate: the run would end at {end}, and the limit is 10000:00:00\n",
  }
}

test "a run that would end a second past the limit is refused" {
  expect lategate("run --garages 1 --gates 1 --until 10000:00:01") == refusal("10000:00:01")
}

test "a run that a script, --hours or --max-delay makes too long is refused" {
  start = "garage harbor on r1 has north south\n08:00 north entry A\n"
  expect lategate("play -", input: "{start}20270106:00 south exit A\n") == refusal("20270107:04:00")
  for outage in ["south cut", "south crash", "r1 crash after-saving"] {
    expect lategate("play -", input: "{start}9:00 {outage} until 9998:56:01")
      == refusal("10000:00:01")
  }

  expect lategate("play - --max-delay 2500h", input: start) == refusal("10009:00:00")
  expect lategate("run --hours 20000 --visits 0 --crashes 0 --cuts 0 --silence G1.1")
    == refusal("10001:04:00")
}

test "--until may stop a run short of times that are past the limit" {
  input = "garage g on r has a\n20270106:00 a exit A\n"
  for command in ["play -", "play - --max-delay 2500h", "run --hours 20000"] {
    result = lategate("{command} --quiet --until 0:05", input: input)
    expect result.exit_code == 0 and result.stdout.starts_with("At 00:05:00\n")
  }
}

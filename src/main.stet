import cli
import io
import system
import ./audit
import ./camera { Window }
import ./clock { Time }
import ./display
import ./network { Faults, Percent }
import ./outcome { Outcome }
import ./scenario { Layout, Scenario }
import ./script
import ./simulation
import ./traffic

// Pairs garage entries with exits, on simulated nodes and a faulty simulated network.
data Options {
  seed: Int = 1,         // the same seed gives the same run
  loss: Percent = 10,    // percent of messages that are lost
  repeat: Percent = 10,  // percent of messages that arrive twice
  max_delay: Span = 1m,  // the longest that a message takes, such as 90s or 5m
  until: TimeOption?,    // stop at this time, such as 09:30, and don't wait for things to settle
  quiet: Bool,           // print only the summary
  command: Command,
}

type Command =
  | run(traffic.Plan)                   // run on made-up traffic
  | play(script: cli.FileOrDash, Play)  // play a script of cars and faults

data Play {
  double_reads: Window = 0,  // ignore a camera's repeat of a read within this many seconds
}

Play is cli.Cli

type Span = Duration where it >= 1s, "has to be at least 1s"

data TimeOption { time: Time }

TimeOption is Shown {
  fn text(self) -> Text { clock.show(@time) }
}

TimeOption is FromText {
  misfit = "has to be a time, such as 09:30"
  fn read(text: Str) -> TimeOption? { TimeOption { time: try clock.parse(text) } }
}

Options is cli.Cli {
  max_delay as "--max-delay DURATION",
  until as "--until TIME",
  quiet as "-q --quiet",
  command as "COMMAND"
}

type BadInput { message: Text }

fn read_script(file: cli.FileOrDash) -> Scenario {
  bytes = io.reader_or_stdin(file.path()).read_all() catch e { fail BadInput { message: "{e}" } }
  text = bytes.utf8() else fail BadInput { message: "the script isn't UTF-8" }
  scenario = script.parse(text) catch e {
    fail BadInput { message: "line {e.line_number}: {e.problem.message()}" }
  }

  if scenario.layout.sites.is_empty() { fail BadInput { message: "the script has no garage" } }
  scenario
}

fn load(options: Options) -> Scenario {
  match options.command {
    :run(plan) => traffic.generate(plan, options.seed) catch e {
      fail BadInput { message: "--silence: there's no gate named {e.name}" }
    }
    :play(file, play) => Scenario { ..read_script(file), double_reads: play.double_reads }
  }
}

fn main() -> u8 {
  // No run ends well unless its audit has passed.
  claim if result == 0 {
    after simulation.run(_, _, _, _) returned _ { audit.check returned _ }
  }

  claim if audit.check failed _ { result == 1 }

  // What's audited is the run itself, with all of its garages.
  claim before audit.check(layout, audited) {
    any simulation.run(played, _, _, _) returned ran {
      identical(layout, played.layout) and identical(audited, ran)
    }
  }

  // A run that's too long is refused with nothing printed.
  claim if simulation.run failed _ { result == 2 and io.write_stdout never called }

  // Lost output never goes unnoticed.
  claim never uses Stdout except [io.write_stdout, cli.read, cli.report]
  claim if io.write_stdout failed _ { result == 3 }

  options = cli.read<Options>("lategate", prints_help: false) catch e {
    return if e.reason == :help {
      print(e.help.map(line => "{line}\n").join(""))
    } else {
      cli.report(e)
    }
  }

  scenario = load(options) catch e {
    return io.report(2, "lategate: {system.unquoted_line(e.message)}")
  }

  faults = Faults {
    loss: options.loss,
    repeat: options.repeat,
    max_delay: options.max_delay.seconds(),
  }

  outcome = simulation.run(scenario, faults, options.seed, options.until?.time) catch e {
    limit = clock.show(simulation.latest_end)
    message = "the run would end at {clock.show(e.end)}, and the limit is {limit}"
    return io.report(2, "lategate: {system.unquoted_line(message)}")
  }

  present(scenario.layout, outcome, options.quiet)
}

// Prints an outcome and audits it, and returns the exit code.
fn present(layout: Layout, outcome: Outcome, is_quiet: Bool) -> u8 {
  var text = ""
  if not is_quiet {
    text = display.timeline(layout, outcome) + display.loose_ends(layout, outcome)
  }

  text += display.summary(layout, outcome)
  code = print(text.trim_start())
  if code != 0 { return code }

  audit.check(layout, outcome) catch violation {
    return io.report(1, "lategate: the audit failed: {system.unquoted_line(violation.message)}")
  }

  print("The audit passed.\n")
}

// Returns the exit code. With any other way of printing, the runtime would choose that.
fn print(text: Str) -> u8 {
  io.write_stdout(text) catch e { return io.report(3, "lategate: output was lost: {e}") }
  0
}

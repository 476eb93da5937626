// What `play --double-reads` ignores.
import server/scenarios { CommandResult }
import /src/main { lategate, play }

with scenarios

test "a double entry and a double exit are ignored, and shown unless --quiet" {
  input = """
    garage harbor on r1 has north south
    08:00 north entry AB123
    08:00:02 north entry ab123
    09:00 south exit AB123
    09:00:01 south exit AB123
    """
  stdout = """
    08:00:02  gate north ignores a double of AB123 in 08:00:00
    09:00:01  gate south ignores a double of AB123 out 09:00:00
    09:00:31  harbor #1  stay      AB123  in 08:00:00 north, out 09:00:00 south

    At 10:00:05
      garage  final before  stays  no exit  no entry  corrections  parked  waiting  to arrive
      harbor      10:00:00      1        0         0            0       0        0          0

    Messages: 2404 sent, 0 lost, 0 repeated
    The audit passed.

    """
  expect play(input, "--double-reads 5") == CommandResult { stdout }
  expect play(input, "--double-reads 5 --quiet").stdout.starts_with("At 10:00:05\n")
}

test "a double is 0 to N seconds after the kept read, and starts no window of its own" {
  input = """
    garage harbor on r1 has north south
    08:00 north entry AB123
    08:00 north entry AB123
    08:00:05 north entry AB123
    08:00:06 north entry AB123
    08:00:07 north entry CD456
    08:00:11 north entry AB123
    09:00 south exit AB123
    """
  stdout = """
    08:00:00  gate north ignores a double of AB123 in 08:00:00
    08:00:05  gate north ignores a double of AB123 in 08:00:00
    08:00:11  gate north ignores a double of AB123 in 08:00:06
    08:00:31  harbor #1  no exit   AB123  in 08:00:00 north
    09:00:31  harbor #2  stay      AB123  in 08:00:06 north, out 09:00:00 south

    Still unmatched
      harbor #1  no exit   AB123  in 08:00:00 north

    Still parked
      harbor  CD456  in 08:00:07 north

    At 10:00:04
      garage  final before  stays  no exit  no entry  corrections  parked  waiting  to arrive
      harbor      10:00:00      1        1         0            0       1        0          0

    Messages: 2406 sent, 0 lost, 0 repeated
    The audit passed.

    """
  expect play(input, "--double-reads 5") == CommandResult { stdout }
}

test "a read isn't a double after one the other way, or at another gate" {
  input = """
    garage harbor on r1 has north south
    08:00 north entry AB123
    08:00:20 north exit AB123
    08:00:40 north entry AB123
    08:01:40 north entry AB123
    09:00 north exit AB123
    09:00:02 south exit AB123
    """
  stdout = """
    08:00:31  harbor #1  stay      AB123  in 08:00:00 north, out 08:00:20 north
    08:01:40  gate north ignores a double of AB123 in 08:00:40
    09:00:31  harbor #2  stay      AB123  in 08:00:40 north, out 09:00:00 north
    09:00:31  harbor #3  no entry  AB123  out 09:00:02 south

    Still unmatched
      harbor #3  no entry  AB123  out 09:00:02 south

    At 10:00:06
      garage  final before  stays  no exit  no entry  corrections  parked  waiting  to arrive
      harbor      10:00:00      2        0         1            0       0        0          0

    Messages: 2407 sent, 0 lost, 0 repeated
    The audit passed.

    """
  expect play(input, "--double-reads 60") == CommandResult { stdout }
}

test "a written slip is never ignored, and isn't a kept read" {
  input = """
    garage harbor on r1 has north south
    08:00 north entry AB123
    08:00:03 north entry AB123 written 08:00:02
    08:10 south entry CD456 written 08:10
    08:10:02 south entry CD456
    08:20 north entry EF789
    08:20:03 north entry EF789
    """
  stdout = """
    08:00:31  harbor #1  no exit   AB123  in 08:00:00 north
    08:10:31  harbor #2  no exit   CD456  in 08:10:00 south (handwritten)
    08:20:03  gate north ignores a double of EF789 in 08:20:00

    Still unmatched
      harbor #1  no exit   AB123  in 08:00:00 north
      harbor #2  no exit   CD456  in 08:10:00 south (handwritten)

    Still parked
      harbor  AB123  in 08:00:02 north (handwritten)
      harbor  CD456  in 08:10:02 south
      harbor  EF789  in 08:20:00 north

    At 09:20:07
      garage  final before  stays  no exit  no entry  corrections  parked  waiting  to arrive
      harbor      09:20:00      0        2         0            0       3        0          0

    Messages: 2247 sent, 0 lost, 0 repeated
    The audit passed.

    """
  expect play(input, "--double-reads 5") == CommandResult { stdout }
}

test "voiding the kept read doesn't bring its double back, and no edit finds that" {
  input = """
    garage harbor on r1 has north south
    08:00 north entry AB123
    08:00:01 north void entry AB123 at 08:00
    08:00:02 north entry AB123
    09:00 south exit AB123
    10:00 north amend entry AB123 at 08:00:02 to CD456
    """
  stdout = """
    08:00:02  gate north ignores a double of AB123 in 08:00:00
    08:00:31  harbor #1  void      AB123  in 08:00:00, made 08:00:01 north
    09:00:31  harbor #2  no entry  AB123  out 09:00:00 south
    10:00:31  harbor #3  amend     AB123  in 08:00:02 to CD456, made 10:00:00 north: no such event

    Still unmatched
      harbor #2  no entry  AB123  out 09:00:00 south

    At 11:00:04
      garage  final before  stays  no exit  no entry  corrections  parked  waiting  to arrive
      harbor      11:00:00      0        0         1            0       0        0          0

    Messages: 2646 sent, 0 lost, 0 repeated
    The audit passed.

    """
  expect play(input, "--double-reads 5") == CommandResult { stdout }
}

test "reads are judged in order of time, even while the link is cut" {
  input = """
    garage harbor on r1 has north south
    07:55 north cut until 08:03
    08:00:03 north entry AB123
    08:00 north entry AB123
    08:02 south exit AB123
    """
  stdout = """
    07:55:00  gate north loses its link until 08:03:00
    08:00:03  gate north ignores a double of AB123 in 08:00:00
    08:03:03  harbor #1  stay      AB123  in 08:00:00 north, out 08:02:00 south

    At 09:03:04
      garage  final before  stays  no exit  no entry  corrections  parked  waiting  to arrive
      harbor      09:03:00      1        0         0            0       0        0          0

    Messages: 2178 sent, 17 lost, 0 repeated
    The audit passed.

    """
  expect play(input, "--double-reads 5") == CommandResult { stdout }
}

test "--double-reads 0 ignores nothing, and is the default" {
  input = """
    garage harbor on r1 has north south
    08:00 north entry AB123
    08:00 north entry AB123
    08:00:02 north entry AB123
    09:00 south exit AB123
    """
  stdout = """
    08:00:31  harbor #1  no exit   AB123  in 08:00:00 north
    09:00:31  harbor #2  stay      AB123  in 08:00:02 north, out 09:00:00 south

    Still unmatched
      harbor #1  no exit   AB123  in 08:00:00 north

    At 10:00:04
      garage  final before  stays  no exit  no entry  corrections  parked  waiting  to arrive
      harbor      10:00:00      1        1         0            0       0        0          0

    Messages: 2406 sent, 0 lost, 0 repeated
    The audit passed.

    """
  expect play(input, "--double-reads 0") == CommandResult { stdout }
  expect play(input) == CommandResult { stdout }
}

test "--double-reads is a whole number from 0 to 60, and only for play" {
  input = "garage harbor on r1 has north south\n08:00 north entry AB123\n"
  for seconds in ["61", "-1", "1.5", "5s", "five", ""] {
    result = play(input, "--double-reads {seconds}")
    expect result.exit_code == 2 and result.stdout == ""
    expect result.stderr.contains("--double-reads")
  }

  expect lategate("run --double-reads 5").exit_code == 2
}

// How events are paired and listed.
import server/scenarios { CommandResult }
import /src/main { play }

with scenarios

test "parked cars are listed by garage, even one whose exit is waiting" {
  input = """
    garage pier on r1 has p
    garage harbor on r1 has north south
    07:00 north entry ZZ9
    07:30 north entry MM5
    07:30 south entry BB2
    08:00 p entry AA1
    08:10 north entry GONE
    08:20 south exit GONE
    08:30 south exit ODD
    09:00 south cut
    09:02 north exit MM5
    09:03 north entry NEW
    """
  stdout = """
    08:20:31  harbor #1  stay      GONE  in 08:10:00 north, out 08:20:00 south
    08:30:31  harbor #2  no entry  ODD  out 08:30:00 south
    09:00:00  gate south loses its link for good

    Still unmatched
      harbor #2  no entry  ODD  out 08:30:00 south

    Still parked
      pier  AA1  in 08:00:00 p
      harbor  ZZ9  in 07:00:00 north
      harbor  BB2  in 07:30:00 south
      harbor  MM5  in 07:30:00 north

    Not final yet
      harbor  MM5  out 09:02:00 north
      harbor  NEW  in 09:03:00 north

    At 09:05:00
      garage  final before  stays  no exit  no entry  corrections  parked  waiting  to arrive
      pier        09:04:30      0        0         0            0       1        0          0
      harbor      08:59:30      1        0         1            0       3        2          0

    Held up
      harbor by gate south: no watermark since 08:59:30, 2 events wait for it

    Messages: 3282 sent, 11 lost, 0 repeated
    The audit passed.

    """
  expect play(input, "--until 09:05") == CommandResult { stdout }
  expect play(input, "--until 09:05 --quiet").stdout.starts_with("At 09:05:00\n")
}

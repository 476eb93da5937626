// How events are paired and listed.
import server/scenarios { CommandResult }
import /src/main { play }

with scenarios

test "late evidence corrects a line, or a correction, only if it contradicts it" {
  input = """
    garage harbor on r1 has north south
    # A late entry splits a stay, and a late exit then corrects the correction.
    08:00 north entry A
    12:00 south exit A
    13:00 north entry A written 10:00
    14:00 south exit A written 09:00
    # This slip contradicts nothing, and the next explains an exit.
    08:10 north entry B
    15:00 south exit B written 11:00
    12:30 south exit C
    16:00 north entry C written 07:00
    """
  stdout = """
    12:00:31  harbor #1  stay      A  in 08:00:00 north, out 12:00:00 south
    12:30:31  harbor #2  no entry  C  out 12:30:00 south
    13:00:01  harbor #3  CORRECTS #1
                was  stay      A  in 08:00:00 north, out 12:00:00 south
                now  no exit   A  in 08:00:00 north
                now  stay      A  in 10:00:00 north (handwritten), out 12:00:00 south
    14:00:01  harbor #4  CORRECTS #3
                was  no exit   A  in 08:00:00 north
                now  stay      A  in 08:00:00 north, out 09:00:00 south (handwritten)
    15:00:01  harbor #5  stay      B  in 08:10:00 north, out 11:00:00 south (handwritten)
    16:00:01  harbor #6  CORRECTS #2
                was  no entry  C  out 12:30:00 south
                now  stay      C  in 07:00:00 north (handwritten), out 12:30:00 south

    At 17:00:04
      garage  final before  stays  no exit  no entry  corrections  parked  waiting  to arrive
      harbor      17:00:00      4        0         0            3       0        0          0

    Messages: 4090 sent, 0 lost, 0 repeated
    The audit passed.

    """
  expect play(input) == CommandResult { stdout }
}

test "within a second an exit comes first, and one that two gates saw counts once" {
  input = """
    garage harbor on r1 has north south
    # In and out in one second, and then one exit that both gates saw.
    08:00 north entry A
    08:00 north exit A
    23:30 north entry gö1
    25:15 south exit GÖ1
    25:15 north exit Gö1
    """
  stdout = """
    08:00:31  harbor #1  no entry  A  out 08:00:00 north
    25:15:31  harbor #2  stay      GÖ1  in 23:30:00 north, out 25:15:00 south

    Still unmatched
      harbor #1  no entry  A  out 08:00:00 north

    Still parked
      harbor  A  in 08:00:00 north

    At 26:15:04
      garage  final before  stays  no exit  no entry  corrections  parked  waiting  to arrive
      harbor      26:15:00      1        0         1            0       1        0          0

    Messages: 6307 sent, 0 lost, 0 repeated
    The audit passed.

    """
  expect play(input) == CommandResult { stdout }
}

test "parked cars are listed by garage, even one whose exit is waiting" {
  input = """
    garage pier on r1 has p
    garage harbor on r1 has north south
    07:00 north entry ZZ9
    07:30 north entry MM5
    07:30 south entry BB2
    08:00 p entry AA1
    08:10 north entry GONE
    08:20 south exit GONE
    08:30 south exit ODD
    09:00 south cut
    09:02 north exit MM5
    09:03 north entry NEW
    """
  stdout = """
    08:20:31  harbor #1  stay      GONE  in 08:10:00 north, out 08:20:00 south
    08:30:31  harbor #2  no entry  ODD  out 08:30:00 south
    09:00:00  gate south loses its link for good

    Still unmatched
      harbor #2  no entry  ODD  out 08:30:00 south

    Still parked
      pier  AA1  in 08:00:00 p
      harbor  ZZ9  in 07:00:00 north
      harbor  BB2  in 07:30:00 south
      harbor  MM5  in 07:30:00 north

    Not final yet
      harbor  MM5  out 09:02:00 north
      harbor  NEW  in 09:03:00 north

    At 09:05:00
      garage  final before  stays  no exit  no entry  corrections  parked  waiting  to arrive
      pier        09:04:30      0        0         0            0       1        0          0
      harbor      08:59:30      1        0         1            0       3        2          0

    Held up
      harbor by gate south: no watermark since 08:59:30, 2 events wait for it

    Messages: 3282 sent, 11 lost, 0 repeated
    The audit passed.

    """
  expect play(input, "--until 09:05") == CommandResult { stdout }
  expect play(input, "--until 09:05 --quiet").stdout.starts_with("At 09:05:00\n")
}

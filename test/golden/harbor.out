08:46:22  harbor #1  stay      AB123  in 08:00:00 north, out 08:45:00 south
09:00:00  gate ramp loses its link until 11:00:00
09:10:00  HELD UP at harbor by gate ramp: no watermark since 08:59:30, 0 events wait for it
11:00:08  harbor #2  stay      CD456  in 09:10:00 north, out 09:40:00 south
11:01:00  gate ramp has caught up
14:02:11  harbor #3  no exit   EF789  in 12:00:00 north
14:55:00  reconciler r1 crashes
15:20:00  reconciler r1 restarts
15:21:16  harbor #4  stay      EF789  in 14:00:00 north, out 15:00:00 south
15:31:35  harbor #5  no entry  GH012  out 15:30:00 ramp
16:00:39  harbor #6  CORRECTS #3
            was  no exit   EF789  in 12:00:00 north
            now  stay      EF789  in 12:00:00 north, out 12:50:00 south (handwritten)
17:00:21  harbor #7  CORRECTS #1
            was  stay      AB123  in 08:00:00 north, out 08:45:00 south
            now  stay      AB123  in 08:00:00 north, out 08:20:00 ramp (handwritten)
            now  no entry  AB123  out 08:45:00 south

Still unmatched
  harbor #5  no entry  GH012  out 15:30:00 ramp
  harbor #7  no entry  AB123  out 08:45:00 south

At 18:04:00
  garage  final before  stays  no exit  no entry  corrections  parked  waiting  to arrive
  harbor      18:03:00      4        0         2            2       0        0          0

Messages: 6539 sent, 897 lost, 561 repeated
The audit passed.

Old Airport Road (made-up timings)

Junction            Logged     In gaps  Cycles  Departing  Too short
Domlur     1 h 21 min 53 s  2 min 16 s      48         10          0
Kodihalli  1 h 21 min 18 s  2 min 30 s      42         34          0
Manipal    1 h 21 min 41 s  1 min 54 s      35          5          1

Window for driving through every green at 36 km/h, in average seconds a cycle
Towards  Plan  Approved  Without departures  On street  Lost
Manipal  peak      59.2                56.7       40.8  15.9
Domlur   peak      39.6                46.5       41.1   5.4

Domlur
  LATE PLAN CHANGE: 2027-01-04 07:06:11 to 07:17:00, 10 cycles
    The change from night to peak, due at 07:00:00, came 17 min late.
    Window towards Manipal: 31.2 s a cycle in place of 55.5 s (44% less).
    Window towards Domlur: 24.8 s a cycle in place of 37.0 s (33% less).

Kodihalli
  CLOCK DRIFT: 2027-01-04 07:05:27 to 08:13:48, 34 cycles
    Went from 4 s late to 24 s late, losing about 20 s an hour.
    Window towards Manipal: 51.3 s a cycle in place of 58.9 s (13% less).
    Window towards Domlur: 39.5 s a cycle in place of 39.8 s (1% less).

Manipal
  TOO SHORT: stage P flashing lasted 4 s (minimum 8 s), under what looks like manual control
    2027-01-04 07:47:07
  LOOKS MANUAL: 2027-01-04 07:36:54 to 08:00:20, 5 cycles
    At worst, stage A had 278 s of green (at most 90 s approved).
    Window towards Manipal: 44.6 s a cycle in place of 61.1 s (27% less).
    Window towards Domlur: 29.5 s a cycle in place of 41.0 s (28% less).

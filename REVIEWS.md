# Reviews

## 2027-01-09, at e5bd2a7
Two bugs were found. Both were seen on the built command with example/sheet.json. In that sheet, stage P
needs 7 s of walk and 8 s of flashing.

### Bug 1: a pedestrian stage that's cut short is missed if the logger comes back on its all-red
    time,junction,stage,state
    2027-01-04 01:00:00,Domlur,A,green
    2027-01-04 01:00:30,Domlur,A,amber
    2027-01-04 01:00:33,Domlur,A,red
    2027-01-04 01:00:35,Domlur,A,green
    2027-01-04 01:01:05,Domlur,A,amber
    2027-01-04 01:01:08,Domlur,A,red
    2027-01-04 01:01:10,Domlur,,unknown
    2027-01-04 01:01:15,Domlur,P,red
    2027-01-04 01:01:17,Domlur,A,green

- **Right:** one TOO SHORT at 01:01:10, and exit 1. `P,red` is the all-red that ends stage P, so its
  15 s of walk and flashing took at most 5 s. SPEC.md says that a short interval is always reported.
  NOTES.md says that it's one if the signal is "seen again too soon for every interval in between to
  have met its minimum".
- **Got:** "Too short" 0, no entry, and exit 0. With `P,flashing` at 01:01:15, which shows a smaller cut,
  it's TOO SHORT and exit 1.
- Also passed are a traffic stage (`B,red` 1 s after `unknown`, with an amber of 3 s), and `P,red`
  straight after `A,red` with no `unknown`.

### Bug 2: a late or early plan change is given as much less late or early than it was
On Monday 2027-01-04, `night` is due at 22:00. Log these cycles at Domlur, with every amber, flashing and
all-red at its minimum. The first two kinds are both the `day` plan, on its beat.

| From | To | Greens in each cycle |
|-|-|-|
| 21:00:00 | 22:09:00 | A 60, B 20 |
| 22:09:00 | 23:00:00 | A 42, B 20, P 8 |
| 23:00:00 | 23:30 | A 30, B 15 |

- **Right:** the change came 1 h late. The program's own `--cycles` has `day` running until 23:00:00,
  and `night` from then on. The 2 departing cycles are right, since `night` allows the others.
- **Got:** "The change from day to night, due at 22:00:00, came 9 min late."
- Early changes do the same. On Sunday 2027-01-10, go from `night` to `day` at 08:00:00, and serve P in
  every cycle until 08:51:00 and then no more. It "came 9 min early", and not 1 h.
- Ordinary traffic is enough. In 300 runs of test/street.py's controller that changed to `night` 45 min
  late, 83 were understated by 5 min or more, 30 by 10 min or more, and the worst by 36 min.

### For the owner to decide
Each of these was tried. They follow README.md or NOTES.md, but could hurt a user.
1. **A signal that goes off and stays off passes.** If a junction's last row is `off` at 12:30 in the
   `day` plan, while another's log runs to 18:00, there's no entry and the exit code is 0. Nor is a
   junction with no rows a fault, or NOT CHECKED. Should the other logs set the time that's audited?
2. **A power cut during a green is also two TOO SHORTs,** for the amber and the all-red that were left
   out. That's a second fault to rule out by hand, like the one that restarting was added to remove.
3. **A plan that may rest excuses almost any green in a restart.** A cycle with 14 min of main green and
   then 890 s for a side road whose `max` is 24 s was `restarting`.
4. **A main green that rests all through blinker hours passes,** if `max_silence` is long enough to allow
   the rest. Green from 22:57 to 06:01 was one cycle "as approved", with exit 0.
5. **A held clearance next to a gap isn't seen.** A 10 min all-red with both ends logged gave exit 0,
   since the logger was `unknown` for 1 s later in that cycle.
6. **Short gaps never add up.** A log with one whole cycle every 16 min, and 5 h 45 min of its 6 h 21 min
   in gaps, gave exit 0 and no NOT CHECKED.
7. **A held clearance departs while restarting,** though the ticket's four conditions would let it pass.
   This is the open question in NOTES.md.
8. **A log that begins with the state that the logger found can give a false TOO SHORT,** as when it
   begins 2 s before the end of a walk.
9. **A clock that's out by over half a cycle is given the wrong way round,** with no warning in the
   report. One that was 70 s late all day was "50 s early" in `peak` and "20 s early" in `day`.

### What else was tried, with no bug found
- About 2,200 simulated logs with known causes: sound days with blinker hours, 400 power cuts (most near
  a plan change or midnight), wrong timetables, late and early changes, drifts, offsets and manual control.
  No sound controller was blamed for a restart. Beside a cut, the rules of thumb sometimes name the wrong
  cause, or leave out the timetable that matches.
- About 27,000 random sheets and logs, with extreme settings and 0 s rows. None crashed, and `--cycles`
  never had a hole or an overlap.
- Ragged, cut, quoted, repeated and empty CSV, odd times and line endings, and repeated JSON keys. Each
  was read rightly or refused with a reason. So was a log in 1,617 shuffled files.
- Pipes, a full disk, and `--cycles` through a link to an input.
- Logs of up to a year and 5.5 million rows, which took at most 9 s.

# Reviews
Each is as it was written. Bugs 1 to 4 and point 17 have since been fixed, and point 7 was settled as built.

## 2027-01-09, at e5bd2a7
Two bugs were found. Both were seen on the built command with example/sheet.json. In that sheet, stage P
needs 7 s of walk and 8 s of flashing.

### Bug 1: a pedestrian stage that's cut short is missed if the logger comes back on its all-red
    time,junction,stage,state
    2027-01-04 01:00:00,Domlur,A,green
    2027-01-04 01:00:30,Domlur,A,amber
    2027-01-04 01:00:33,Domlur,A,red
    2027-01-04 01:00:35,Domlur,A,green
    2027-01-04 01:01:05,Domlur,A,amber
    2027-01-04 01:01:08,Domlur,A,red
    2027-01-04 01:01:10,Domlur,,unknown
    2027-01-04 01:01:15,Domlur,P,red
    2027-01-04 01:01:17,Domlur,A,green

- **Right:** one TOO SHORT at 01:01:10, and exit 1. `P,red` is the all-red that ends stage P, so its
  15 s of walk and flashing took at most 5 s. SPEC.md says that a short interval is always reported.
  NOTES.md says that it's one if the signal is "seen again too soon for every interval in between to
  have met its minimum".
- **Got:** "Too short" 0, no entry, and exit 0. With `P,flashing` at 01:01:15, which shows a smaller cut,
  it's TOO SHORT and exit 1.
- Also passed are a traffic stage (`B,red` 1 s after `unknown`, with an amber of 3 s), and `P,red`
  straight after `A,red` with no `unknown`.

### Bug 2: a late or early plan change is given as much less late or early than it was
On Monday 2027-01-04, `night` is due at 22:00. Log these cycles at Domlur, with every amber, flashing and
all-red at its minimum. The first two kinds are both the `day` plan, on its beat.

| From | To | Greens in each cycle |
|-|-|-|
| 21:00:00 | 22:09:00 | A 60, B 20 |
| 22:09:00 | 23:00:00 | A 42, B 20, P 8 |
| 23:00:00 | 23:30 | A 30, B 15 |

- **Right:** the change came 1 h late. The program's own `--cycles` has `day` running until 23:00:00,
  and `night` from then on. The 2 departing cycles are right, since `night` allows the others.
- **Got:** "The change from day to night, due at 22:00:00, came 9 min late."
- Early changes do the same. On Sunday 2027-01-10, go from `night` to `day` at 08:00:00, and serve P in
  every cycle until 08:51:00 and then no more. It "came 9 min early", and not 1 h.
- Ordinary traffic is enough. In 300 runs of test/street.py's controller that changed to `night` 45 min
  late, 83 were understated by 5 min or more, 30 by 10 min or more, and the worst by 36 min.

### For the owner to decide
Each of these was tried. They follow README.md or NOTES.md, but could hurt a user.
1. **A signal that goes off and stays off passes.** If a junction's last row is `off` at 12:30 in the
   `day` plan, while another's log runs to 18:00, there's no entry and the exit code is 0. Nor is a
   junction with no rows a fault, or NOT CHECKED. Should the other logs set the time that's audited?
2. **A power cut during a green is also two TOO SHORTs,** for the amber and the all-red that were left
   out. That's a second fault to rule out by hand, like the one that restarting was added to remove.
3. **A plan that may rest excuses almost any green in a restart.** A cycle with 14 min of main green and
   then 890 s for a side road whose `max` is 24 s was `restarting`.
4. **A main green that rests all through blinker hours passes,** if `max_silence` is long enough to allow
   the rest. Green from 22:57 to 06:01 was one cycle "as approved", with exit 0.
5. **A held clearance next to a gap isn't seen.** A 10 min all-red with both ends logged gave exit 0,
   since the logger was `unknown` for 1 s later in that cycle.
6. **Short gaps never add up.** A log with one whole cycle every 16 min, and 5 h 45 min of its 6 h 21 min
   in gaps, gave exit 0 and no NOT CHECKED.
7. **A held clearance departs while restarting,** though the ticket's four conditions would let it pass.
   This is the open question in NOTES.md.
8. **A log that begins with the state that the logger found can give a false TOO SHORT,** as when it
   begins 2 s before the end of a walk.
9. **A clock that's out by over half a cycle is given the wrong way round,** with no warning in the
   report. One that was 70 s late all day was "50 s early" in `peak` and "20 s early" in `day`.

### What else was tried, with no bug found
- About 2,200 simulated logs with known causes: sound days with blinker hours, 400 power cuts (most near
  a plan change or midnight), wrong timetables, late and early changes, drifts, offsets and manual control.
  No sound controller was blamed for a restart. Beside a cut, the rules of thumb sometimes name the wrong
  cause, or leave out the timetable that matches.
- About 27,000 random sheets and logs, with extreme settings and 0 s rows. None crashed, and `--cycles`
  never had a hole or an overlap.
- Ragged, cut, quoted, repeated and empty CSV, odd times and line endings, and repeated JSON keys. Each
  was read rightly or refused with a reason. So was a log in 1,617 shuffled files.
- Pipes, a full disk, and `--cycles` through a link to an input.
- Logs of up to a year and 5.5 million rows, which took at most 9 s.

## 2027-01-09, a second review, at 564ac26
This looked where the first didn't: the window's figures, the causes that are named, and other kinds of
sheet. Three more bugs were found, and they're numbered on from the two above, which aren't fixed yet. All
were seen on the built command with example/sheet.json, on Monday 2027-01-04. "A 60, B 20" is a cycle's
greens, with every amber, flashing and all-red at its minimum.

### Bug 3: a clock fault that shrinks the window is reported as widening it
Log 30 cycles at each junction:

| Junction | First A green | Greens in each cycle |
|-|-|-|
| Domlur | 08:00:50 | A 70, B 20, P 10 |
| Kodihalli | 07:59:50 | A 60, B 30, P 10 |
| Manipal | 08:00:50 | A 60, B 30, P 10 |

That gives exit 0, and a window towards Domlur of 50.0 s, since light traffic on B lets A start early.
Now make every Domlur row 5 s later, and change nothing else.

- **Right:** the clock costs 5 s a cycle, from 50.0 s to 45.0 s. So "Without departures" is 50.0 and
  "Lost" is 5.0. README.md says that the first is the window "with the same traffic", and that "Lost" is
  negative "where a fault helped that direction". SPEC.md asks how much departures shrink the window.
- **Got:** "Without departures" 40.0, "Lost" -5.0, and under the CLOCK OFFSET, "45.0 s a cycle in place
  of 40.0 s (13% more)". An engineer would conclude that setting the clock right makes things worse.
- With A 90, B 20 from 08:00:30, the window is 60 s whether Domlur is on time or 3 s late. The 3 s are
  reported as "50% more", and "Lost" -20.0.
- Ordinary traffic is enough. With test/street.py's, a clock 5 s late took the window from 46.6 s to
  42.2 s, and was reported as "6% more".

### Bug 4: a green that's held for minutes is overlooked if its stage is out of turn
At Domlur from 01:00:00, log one cycle of A 70, P 8, B 600, and then the next A green. `night` allows A
45 s and B 25 s, and serves B before P.

- **Right:** LOOKS MANUAL, and at worst B had 600 s. It's 575 s past its limit, and NOTES.md has 60 s as
  the mark of a hold. A 30, B 600, P 8 is reported in just that way.
- **Got:** "OUTSIDE LIMITS" and "At worst, stage A had 70 s of green (at most 45 s approved)." Nothing in
  the report mentions B. Going back to B, as in A 70, B 20, P 8, B 600, gives the same.
- Longer spells are put down to the controller. Take five cycles of A, P 8, B, in which A and B last 30
  and 200, 41 and 520, 24 and 95, 38 and 780, and 33 and 310 s. No two are alike, but they're UNAPPROVED
  TIMING, with "At worst, stage B ran out of turn." With B before P, they're LOOKS MANUAL, with 780 s.

### Bug 5: a hold by hand near a plan change is reported as an early or late change
Log these cycles at Domlur, where `night` is due at 22:00:

| From | To | Greens in each cycle |
|-|-|-|
| 21:00:00 | 21:55:30 | A 60, B 20 |
| 21:55:30 | 21:58:30 | A 60, B 110, once |
| 21:58:30 | 22:00:00 | A 60, B 20, once |
| 22:00:00 | 22:30:15 | A 30, B 15 |

- **Right:** LOOKS MANUAL, with B's 110 s, as the same hold is at 21:30:00. The change came on the very
  second. The cycle after the hold is `day` on its beat, and `night` allows neither an A of 60 s nor a B
  of 110 s.
- **Got:** only "EARLY PLAN CHANGE" and "The change from day to night, due at 22:00:00, came 4 min 30 s
  early." The hold isn't mentioned, and `--cycles` has `night` running in both cycles.
- In 600 runs with one hold of 100 to 150 s within 10 min of a change that was on time, 74 were called an
  early change and 17 a late one, such as "8 min 58 s late".

### More for the owner to decide
Each of these was tried, and could hurt a user, but may be what's wanted.

10. **A pedestrian stage that never runs passes,** if it `may_skip`. A week of 8,262 cycles with no P, as
    with a dead push button, gave exit 0 and no remark.
11. **Clearances a little over their minimums get a controller blamed.** With every all-red 1 s longer,
    and always in step, Domlur had 24 entries in a day, such as "stage A had 51 s of green (at least 54 s
    approved)". A was only giving up what the others took. NOTES.md says that a long clearance "only
    departs if it puts a coordinated plan out of step". B and P each 2 s over, which is within the
    tolerance, get A blamed too.
12. **A changeover hides a hold.** In 185 of bug 5's 600 runs, nothing at all was reported.
13. **If two plans differ only in their offsets, a drift can be called a wrong plan.** With an `evening`
    plan 30 s after `peak`, a clock that went from 5 s to 45 s late in four hours was only "Ran evening in
    place of peak", though few cycles were on `evening`'s beat.
14. **A controller that gets into step just before a change is blamed.** One stretched cycle that ended at
    11:00:00, with `day` exact from then on, "came 3 min early".
15. **Lost rows look like faults, with no warning.** One lost `A,green` was OUTSIDE LIMITS, one lost
    `A,amber` was TOO SHORT, and 90 s of lost rows was LOOKS MANUAL.
16. **A wrong logger clock is blamed on every junction.** With all three 20 s late, each had a CLOCK OFFSET
    that took 20% or more from a window, though they were in step with each other.
17. **`--cycles` can overwrite a log.** If its file name is forgotten, as in `sheet.json --cycles day?.csv`,
    day1.csv is replaced and left out of the audit, with no warning.

### What else was tried, with no bug found
- A second simulator, on random sheets with rests, cycles that don't divide the day, both kinds of
  offset, all-reds of 0 s, and a side stage serving the corridor. None of 300 sound corridors was blamed.
- "On street" matched a separate count of drivers in all 300 figures from 150 such corridors.
- 600 weeks of drift, at 1 to 120 s a day, in which the wrong clock also moved the plan changes. No rate
  had the wrong sign, or was out by more than a factor of two. At 1 s a day, 16 of 69 weren't called a drift.
- Names in Kannada, with joiners, with a no-break space, or like a spreadsheet's formulas, and a sheet
  with a byte order mark. The same log twice, and `--cycles` onto a log that's read as /dev/stdin, were
  refused.

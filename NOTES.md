# Notes

## Rules that must always hold
- **Logged time.** Every logged second belongs to exactly one cycle or one marked gap.
- **Allowed variation.** Variation within a plan's allowed limits is never called a fault.
- **Short intervals.** A pedestrian or clearance interval that the log shows can't have met its approved
  minimum is always reported once, whichever of its stage's rows was logged, and even during manual control
  or blinker hours. None that the log shows to have met its minimum is reported. An all-red that begins a
  log, or follows `off`, owes nothing. Only a silence makes a short interval unconfirmed.
- **Departures.** Every cycle that departs from the sheet is counted in exactly one reported departure. A
  cycle with a clearance held 60 s or more too long always departs. A cycle that begins in blinker hours
  is either a changeover, or counted in a NOT ON BLINKER.
- **Restarts.** A controller that only stretches or trims its greens to get back into step, within the
  allowance for restarting, is never blamed for it. Only a junction's own off time gives that allowance.
- **Off time.** Every second of off time is either approved or in exactly one SIGNAL OFF, and never both.
- **Unchecked time.** Exit 0 means that no logged stretch longer than `max_silence` went unchecked against
  the sheet. Off time counts as checked, but blinker hours never hide time that wasn't logged.
- **The window.** A second counts toward the driving window only if a driver who sets off then meets a
  green at every junction. A clock's error is never credited with what light traffic gave.
- **Bad input.** A sheet or a log that can't be understood is refused with the reason. No row is skipped.
- **Overwriting.** `--cycles` never replaces a log.

## Other rules
- What's cut short while the signal is `unknown` is one short interval. It's listed at the time of the
  `unknown` row, and named for the part that was showing. If the signal was off, and is next seen on an
  amber or flashing, it's that walk.
- Logs can't have heartbeat rows, except that `off` may repeat.
- A stretch of off time just after or before blinker hours is approved even if it doesn't touch them.
  One between two spells of the blinker has to fit `changeover` or `tolerance`, and not their sum.
- Only time breaks a stretch of off time, so another state that lasts 0 s doesn't. An `off` that lasts
  0 s, or that's a junction's last row, is no off time.
- Each repeated `off` row begins its own line in `--cycles`, so one SIGNAL OFF may be several lines there.
- The allowance for restarting runs from the end of the off time, even if a partial cycle or `unknown`
  comes next. If `changeover` is 0, it still covers a cycle that begins in that very second.
- One file may end in the second that the next begins. Rows that end the one and begin the other count
  once. Two files whose rows are all in the same second are refused, unless they're the same.
- A row for an unknown junction or stage stops the run, though the stage of an `off` or `unknown` row
  isn't read. A junction with no rows is shown as "no log".
- A rest on the main green is part of one long cycle, of up to a day. So under a plan that may rest, a
  main green that's held by hand only departs if it ends out of step, and then as "outside limits".
  In a changeover or while restarting, it passes even then.
- A long clearance that isn't held is no breach by itself, though what it does to a coordinated plan's beat
  or greens may be one.
- A cycle in a changeover has to serve the stages in the order of the old plan or the new, and last at
  most twice the longest cycle that either's greens allow.
- A change between two plans excuses a cycle that begins less than `changeover` after it, even if
  blinker hours have begun by then, since the controller may not have left the old plan.
- A clearance that's held just as a late or early plan change is made is reported by itself, so the
  change beside it is only a wrong plan.
- All of `changeover` is allowed even if the old plan simply ran on, so a change that's less late than
  that isn't reported. None of it comes before the change, so a cycle that's stretched to end on the
  very second of one departs.
- Midnight is a changeover for a coordinated plan whose cycle doesn't divide the day.
- A plan is recognized from 5 cycles in a row that fit its greens and keep its beat. If several fit, a
  longer run wins up to 10 cycles, then a coordinated plan, then one that was on time, then the one due,
  then one that was due earlier or later in its run. Midnight ends a run if it breaks the beat.
- A wrong plan is a late or early change if it ran unbroken up to or from a scheduled change, and the
  log shows the right plan on its other side. Another timetable is named if it accounts for every plan
  that was recognized that day after midnight's `changeover`, or has one with the same timings.
  Its blinker hours account for no plan. A change to or from the blinker is never called late or early.
- A late change came when the old plan's last cycle ended, and an early one when the new plan's first
  began, going by `running` in `--cycles`. The heading's times and count cover only the departing cycles.
- Three or more cycles of the right plan off its beat are a clock fault. It's a drift if the medians
  of its first and last five errors differ by more than the tolerance, and otherwise an offset, which
  may also be a mistyped `offset`. If the error strayed from those by more than twice the tolerance,
  it's a drift that's given as a range, with no rate.
- A clock that's steady within each stretch of log, but further out in each, is reported as one offset
  for each stretch, since somebody may have reset it in between.
- Cycles that fit no plan are an unapproved timing if at least three, and two thirds of them, are alike
  in one of three ways. Their lengths are within twice the tolerance (or 1 s) of the median. Or the times
  from the end of one's main green to the end of the next one's are. Or they have just the same breaches
  as the middle cycle, if it has any. No other cycle's breaches are tried, so one odd green in the very
  middle of a regular wrong order can make it look manual.
- Three or more cycles that fit no plan and aren't alike look manual when a stage is out of order, wrongly
  skipped or 20 s outside its limits. Fewer cycles look manual only if a green was held 60 s past its
  limit. The rest are "outside limits". A held clearance counts as a green that's as far past its limit,
  here and for the worst breach.
- A green that's out of turn is measured against its stage's limits too, and being out of turn weighs as
  much as 20 s outside them. If the plan doesn't serve the stage, 60 s or more of green is a hold, with
  "at most 0 s approved", and less is only out of turn.
- One departure spans up to 2 other cycles in a row, or 10 for a wrong plan, and ends at a gap. A clock
  fault spans gaps, and ends when the error jumps or after more than 30 cycles on time. Only the
  departing cycles are counted. Changeovers and restarting cycles don't count toward the 2 or the 10,
  but a NOT ON BLINKER ends at any other cycle, even one of those.
- The window leaves out drives that are under way at midnight, or when any junction's timetable starts
  a new slot. The corridor's table also leaves out those that meet a gap, and any plan that was seen
  for under 3 cycles.
- If `--cycles` names an ordinary file that can't be read, that's exit 2, since it may be a log.
- A sheet is refused if a plan allows less than a stage's `walk`, or the corridor takes a day to drive.

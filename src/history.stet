// What one junction's signal did, as a list of changes.
import ./local_time { Time }
import ./sheet { Part, StageId }

pub type Signal =
  | lit(stage: StageId, part: Part)
  | off      // The signal is dark, or on the blinker.
  | unknown  // The logger can't see the signal.

pub data Change { at: Time, signal: Signal }

pub type History { pub readonly changes: List<Change> = [] }
  claim every i, change in @changes {
    every j in 0..i { @changes[j].at <= change.at }
  }

pub fn History.new() -> History { History {} }

// Returns false if the change is earlier than the last one. An exact repeat is only kept once.
pub fn History.add(edit self, change: Change) -> Bool {
  claim result == every earlier in old @changes { earlier.at <= change.at }
  claim @changes
    == if result and (old @changes).last() != change {
      old @changes + [change]
    } else {
      old @changes
    }

  if @changes.last() is some(last) {
    if change.at < last.at { return false }
    if change == last { return true }
  }

  @changes.push(change)
  true
}

// Adds a later log, or returns false if it begins before this one ends. Both may have the rows of
// the second in which they meet, and those are only kept once.
pub fn History.append(edit self, later: History) -> Bool {
  claim result == leads_to(old @changes, later.changes)
  claim (old @changes).is_prefix_of(@changes)
  claim @changes.size <= (old @changes).size + if result { later.changes.size } else { 0 }
  claim if result {
    is_run_at(@changes, later.changes, @changes.size - later.changes.size)
  }

  next = later.changes.first() else return true
  if @changes.last() is some(last) and next.at < last.at { return false }

  var repeated = min(@changes.size, later.changes.count(change => change.at == next.at))
  while @changes[@changes.size - repeated..] != later.changes[..repeated] { repeated -= 1 }

  @changes.extend(later.changes[repeated..])
  true
}

// The first log ends no later than the second begins.
pub spec fn leads_to(first: [Change], second: [Change]) -> Bool {
  first.size == 0 or second.size == 0 or first[first.size - 1].at <= second[0].at
}

// From position `at`, `changes` has all of `run`, in order and with nothing in between.
pub spec fn is_run_at(changes: [Change], run: [Change], at: Int) -> Bool {
  0 <= at <= changes.size - run.size and every i, change in run { changes[at + i] == change }
}

// Whether the log shows how `change` ended. A signal can't change to what it's already showing, so
// if the next row says that it did, the rows between them were lost.
pub fn is_end_logged(change: Change, next: Change) -> Bool {
  change.signal is not :unknown and next.signal is not :unknown and next.signal != change.signal
}

// Whether two consecutive rows are so far apart that the logger may have been down.
pub fn is_silence(change: Change, next: Change, max_silence: Int) -> Bool {
  next.at - change.at > max_silence
}

// What one junction's signal did, as a list of changes.
import ./local_time { Time }
import ./sheet { Part, StageId }

pub type Signal =
  | lit(stage: StageId, part: Part)
  | off      // The signal is dark, or on the blinker.
  | unknown  // The logger can't see the signal.

pub data Change { at: Time, signal: Signal }

pub type History { pub readonly changes: List<Change> = [] }
  claim every i, change in @changes {
    every j in 0..i { @changes[j].at <= change.at }
  }

pub fn History.new() -> History { History {} }

// Returns false if the change is earlier than the last one. An exact repeat is only kept once.
pub fn History.add(edit self, change: Change) -> Bool {
  claim result == every earlier in old @changes { earlier.at <= change.at }
  claim @changes
    == if result and (old @changes).last() != change {
      old @changes + [change]
    } else {
      old @changes
    }

  if @changes.last() is some(last) {
    if change.at < last.at { return false }
    if change == last { return true }
  }

  @changes.push(change)
  true
}

// Whether the log shows how `change` ended. A signal can't change to what it's already showing, so
// if the next row says that it did, the rows between them were lost.
pub fn is_end_logged(change: Change, next: Change) -> Bool {
  change.signal is not :unknown and next.signal is not :unknown and next.signal != change.signal
}

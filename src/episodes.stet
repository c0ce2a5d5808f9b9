// Gathers departing cycles into episodes, so that one fault is reported once.
import ./drift { Reading }
import ./sheet { Junction, PlanId }
import ./verdicts { Judged }

pub type Kind = off_beat | wrong_plan(running: PlanId) | unexplained | not_on_blinker

// `members` has the positions of the departing cycles, in order. Any others that lie between them
// aren't part of the episode. `readings` is for one that's off the beat.
pub data Episode { kind: Kind, members: List<Size>, readings: List<Reading> }

// How many approved cycles in a row an episode outlasts. A wrong plan often makes cycles that the
// right one allows, and a slow drift hovers around the tolerance for a long time.
table patience(kind: Kind) -> Int {
  :off_beat       => 30
  :wrong_plan(_)  => 10
  :unexplained    => 2
  :not_on_blinker => 0
}

// Returns the episodes in the order in which they began.
pub fn gather(junction: Junction, cycles: [Judged], tolerance: Int) -> List<Episode> {
  claim every i: Int {
    result.sum(episode => episode.members.count(member => member == i))
      == if cycles.get(i) is some(judged) and judged.departs() { 1 } else { 0 }
  }

  claim every episode in result { is_of_one_kind(episode, cycles) }

  var episodes = List<Episode>()
  for at, judged in cycles {
    invariant every i: Int {
      episodes.sum(episode => episode.members.count(member => member == i))
        == if 0 <= i < at and cycles[i].departs() { 1 } else { 0 }
    }

    invariant every episode in episodes { is_of_one_kind(episode, cycles) }

    kind = kind_of(judged) else continue
    latest = episodes.find_last_where(episode => episode.kind == kind)
    if latest is some(index)
        and extension(junction, cycles, episodes[index], at, tolerance) is some(readings) {
      episodes[index].members.push(at)
      episodes[index].readings.append(readings)
    } else {
      episodes.push(Episode { kind, members: [at], readings: readings_of(judged) })
    }
  }

  episodes
}

pub spec fn is_of_one_kind(episode: Episode, cycles: [Judged]) -> Bool {
  every member in episode.members {
    member < cycles.size and kind_of(cycles[member]) == episode.kind
  }
}

fn kind_of(judged: Judged) -> Kind? {
  match judged.verdict {
    :as_approved | :changing_plan | :restarting => none
    :off_beat(_) => :off_beat
    :wrong_plan(running) => :wrong_plan(running)
    :unexplained => :unexplained
    :not_on_blinker => :not_on_blinker
  }
}

fn readings_of(judged: Judged) -> List<Reading> {
  :off_beat(lateness) = judged.verdict else return []
  [Reading { at: judged.cycle.span.start, lateness }]
}

// Returns the readings that cycle `at` adds to the episode, or none if the episode has ended.
fn extension(
  junction: Junction,
  cycles: [Judged],
  episode: Episode,
  at: Size,
  tolerance: Int,
) -> List<Reading>? {
  last = episode.members[episode.members.size - 1]
  between = cycles[last + 1..at]
  if episode.kind is not :off_beat {
    is_unbroken = every i in last..at { cycles[i].cycle.leads_to(cycles[i + 1].cycle) }

    // A changeover or a restart only counts against a run of cycles in blinker hours.
    others =
      between.count(judged => not judged.is_getting_into_step() or episode.kind is :not_on_blinker)
    return if is_unbroken and others <= patience(episode.kind) { [] } else { none }
  }

  // A clock stays wrong through gaps, free plans and other faults. Only being on time clears it.
  error = episode.readings[episode.readings.size - 1].lateness
  on_time = between.count(judged => {
    judged.verdict is :as_approved
      and junction.coordination_of(judged.due) is some(fixed)
      and not drift.is_masked(error, fixed.cycle, tolerance)
  })

  if on_time > patience(:off_beat) { return none }

  fixed = junction.coordination_of(cycles[at].due) else panic("a free plan has no beat")
  [try drift.continuation(episode.readings, readings_of(cycles[at])[0], fixed.cycle, tolerance)]
}

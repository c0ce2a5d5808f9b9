// Gathers departing cycles into episodes, so that one fault is reported once.
import ./drift { Reading }
import ./sheet { Junction, PlanId }
import ./verdicts { Judged }

pub type Kind = off_beat | wrong_plan(running: PlanId) | unexplained | not_on_blinker

// `members` has the positions of the departing cycles, in order. Any others that lie between them
// aren't part of the episode. `readings` is for one that's off the beat.
pub data Episode { kind: Kind, members: List<Size>, readings: List<Reading> }

// How many of the cycles between two members may count against an episode. A wrong plan often makes
// cycles that the right one allows, and a slow drift hovers around the tolerance for a long time.
table patience(kind: Kind) -> Int {
  :off_beat       => 30
  :wrong_plan(_)  => 10
  :unexplained    => 2
  :not_on_blinker => 0
}

// A clock stays wrong while nobody is logging it. Any other episode ends at a gap.
fn spans_gaps(kind: Kind) -> Bool { kind is :off_beat }

// Returns the episodes in the order in which they began.
pub fn gather(junction: Junction, cycles: [Judged], tolerance: Int) -> List<Episode> {
  claim every i: Int {
    result.sum(episode => episode.members.count(member => member == i))
      == if cycles.get(i) is some(judged) and judged.departs() { 1 } else { 0 }
  }

  claim every episode in result { is_of_one_kind(episode, cycles) }

  var episodes = List<Episode>()
  for at, judged in cycles {
    invariant every i: Int {
      episodes.sum(episode => episode.members.count(member => member == i))
        == if 0 <= i < at and cycles[i].departs() { 1 } else { 0 }
    }

    kind = kind_of(judged) else continue
    latest = episodes.find_last_where(episode => episode.kind == kind)
    if latest is some(index) {
      if episodes[index].extend(junction, cycles, at, tolerance) { continue }
    }

    episodes.push(Episode { kind, members: [at], readings: readings_of(judged) })
  }

  episodes
}

pub spec fn is_of_one_kind(episode: Episode, cycles: [Judged]) -> Bool {
  every member in episode.members {
    member < cycles.size and kind_of(cycles[member]) == episode.kind
  }
}

fn kind_of(judged: Judged) -> Kind? {
  match judged.verdict {
    :as_approved | :changing_plan | :restarting => none
    :off_beat(_) => :off_beat
    :wrong_plan(running) => :wrong_plan(running)
    :unexplained => :unexplained
    :not_on_blinker => :not_on_blinker
  }
}

fn readings_of(judged: Judged) -> List<Reading> {
  :off_beat(lateness) = judged.verdict else return []
  [Reading { at: judged.cycle.span.start, lateness }]
}

// Adds cycle `at`, or returns false and changes nothing if the episode ended before it.
fn Episode.extend(
  edit self,
  junction: Junction,
  cycles: [Judged],
  at: Size,
  tolerance: Int,
) -> Bool {
  claim @kind == old @kind
  claim @members == if result { old @members + [at] } else { old @members }

  if not @lasts_until(junction, cycles, at, tolerance) { return false }
  if @kind is :off_beat {
    reading = @next_reading(junction, cycles[at], tolerance) else return false
    @readings.push(reading)
  }

  @members.push(at)
  true
}

// Whether the episode outlasts what lies between its last member and cycle `at`.
fn Episode.lasts_until(
  self,
  junction: Junction,
  cycles: [Judged],
  at: Size,
  tolerance: Int,
) -> Bool {
  last = @members[@members.size - 1]
  between = cycles[last + 1..at]
  against = match @kind {
    // A clock stays wrong through free plans and other faults. Only being on time clears it.
    :off_beat => between.count(judged => @is_on_time_in(junction, judged, tolerance))
    :wrong_plan(_) | :unexplained => between.count(judged => not judged.is_getting_into_step())
    :not_on_blinker => between.size
  }

  against <= patience(@kind)
    and (spans_gaps(@kind) or every i in last..at { cycles[i].cycle.leads_to(cycles[i + 1].cycle) })
}

// Whether the cycle was on its beat, and not just because the clock is out by whole cycles.
fn Episode.is_on_time_in(self, junction: Junction, judged: Judged, tolerance: Int) -> Bool {
  judged.verdict is :as_approved
    and junction.coordination_of(judged.due) is some(fixed)
    and not drift.is_masked(@readings[@readings.size - 1].lateness, fixed.cycle, tolerance)
}

// The clock's error in a cycle that's off its beat, or none if it has jumped since the last
// reading.
fn Episode.next_reading(self, junction: Junction, judged: Judged, tolerance: Int) -> Reading? {
  fixed = junction.coordination_of(judged.due) else panic("a free plan has no beat")
  drift.continuation(@readings, readings_of(judged)[0], fixed.cycle, tolerance)
}

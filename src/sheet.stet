// The approved timing sheets of one corridor. sheet_file.stet reads them.
import time
import ./local_time { Weekday, day }

// A length of time. Nothing on a sheet lasts longer than a day.
pub type Seconds = Int where 0 <= it <= 86_400

// A position in `Junction.stages`.
pub type StageId = Size

// Every cycle begins with the junction's first stage.
pub const main_stage = 0

// The parts of a stage, in the order in which they're shown. `red` is the all-red that ends it.
pub table Part | for_traffic: Str | for_pedestrians: Str {
  green        | "green"          | "walk"
  amber        | "amber"          | "flashing"
  red          | "all-red"        | "all-red"
}

pub data Stage {
  name: Text,
  is_for_pedestrians: Bool = false,
  walk: Seconds = 0,  // This is 0 if nobody crosses during the stage.
  amber: Seconds,     // For pedestrians, this is the flashing interval.
  all_red: Seconds,
}

pub fn Stage.clearance(self) -> Int { @amber + @all_red }

// The shortest that this part may ever be, under any plan or under none.
pub fn Stage.minimum(self, part: Part) -> Seconds {
  match part {
    :green => @walk
    :amber => @amber
    :red => @all_red
  }
}

pub fn Stage.part_name(self, part: Part) -> Str {
  if @is_for_pedestrians { part.for_pedestrians } else { part.for_traffic }
}

// The green that a plan gives one stage. Traffic may move it anywhere from `min` to `max`.
pub data Allowance { stage: StageId, seconds: Seconds, min: Int, max: Int, may_skip: Bool = false }

// Which edge of the main green is held to the clock. A controller that hands unused time back by
// starting the main green early holds its end.
pub type Anchor = start | end

pub type CycleLength = Seconds where it > 0

// The anchor falls `offset` seconds after midnight, and then once in every `cycle` seconds.
pub data Coordination { cycle: CycleLength, offset: Seconds, anchor: Anchor = :start }

// `greens` is in the order of serving, from the main stage. A plan with no coordination runs free.
pub data Plan { name: Text, greens: List<Allowance>, coordination: Coordination? }

// A log can't tell two such plans apart.
pub fn Plan.has_timings_of(self, other: Plan) -> Bool {
  @greens == other.greens and @coordination == other.coordination
}

// Whether the main green may run on through whole cycles, as it does when nobody else is waiting.
pub fn Plan.may_rest(self) -> Bool {
  fixed = @coordination else return false
  main = @greens.first() else return false
  main.max >= fixed.cycle and @greens[1..].all(green => green.may_skip)
}

// A position in `Junction.plans`.
pub type PlanId = Size

// What a timetable calls for.
pub type Due = plan(PlanId) | blinker

// A timetable gives this in place of a plan's name.
pub const blinker_name = "blinker"

// `start` is in seconds since midnight.
pub data Slot { start: Seconds, due: Due }

pub type Slots = List<Slot> where divide_the_day(it)

// The first slot starts at midnight, and each of the others later in that day than the one before.
pub fn divide_the_day(slots: [Slot]) -> Bool {
  slots.first()?.start == 0 and every i, slot in slots {
    slot.start < day and every j in 0..i { slots[j].start < slot.start }
  }
}

// The plans for one kind of day.
pub data Timetable { name: Text, days: List<Weekday>, dates: List<time.Date>, slots: Slots }

pub data Junction {
  name: Text,
  position_m: Int,
  outbound: StageId,  // These two are the stages that let the corridor's traffic through.
  inbound: StageId,
  stages: List<Stage>,
  plans: List<Plan>,
  timetables: List<Timetable>,
}

pub fn Junction.name_of(self, due: Due) -> Str {
  :plan(plan) = due else return blinker_name
  @plans[plan].name
}

// A free plan has none, and nor has the blinker.
pub fn Junction.coordination_of(self, due: Due) -> Coordination? {
  :plan(plan) = due else return none
  @plans[plan].coordination
}

// What's allowed on top of the plans' own limits. None of it applies to a stage's minimums.
pub data Leeway {
  tolerance: Seconds,   // for each green, and for each cycle's offset
  changeover: Seconds,  // for settling into a plan after it becomes due
}

pub type Speed = Int where it > 0

// `junctions` is in order of position.
pub data Sheet {
  corridor: Text,
  speed_kmh: Speed,
  leeway: Leeway,
  max_silence: Seconds,  // A log that's silent for longer has a gap.
  junctions: List<Junction>,
}

// In seconds, to the nearest.
pub fn Sheet.driving_time(self, meters: Int) -> Int {
  // The exact time is 3.6 * meters / speed_kmh, and a half is rounded up.
  claim (10 * result - 5) * @speed_kmh <= 36 * meters < (10 * result + 5) * @speed_kmh

  (meters * 36).floor_div(5).floor_div(@speed_kmh).ceil_div(2)
}

// A simulated signal controller, which makes logs whose faults are known.
import random
import ./cycles { Cycle, Gap }
import ./fixtures { crossing, main_road, monday, side_road }
import ./history { Change, History, Signal }
import ./sheet { Allowance, Junction, PlanId, StageId, main_stage }
import ./verdicts { Judged }

pub type Controller {
  pub readonly junction: Junction,
  pub readonly now: Int,
  pub has_traffic: Bool = true,  // Without traffic, every green is as planned.
  pub clock_error: Int = 0,      // in milliseconds late
  pub drift: Int = 0,            // in milliseconds lost each second
  log: History,
  rng: random.Rng,
}

// Every time that's passed to a Controller is in seconds since the start of `monday`.
pub fn Controller.new(junction: Junction, start: Int, seed: u8 = 0) -> Controller {
  Controller { junction, now: monday + start, log: History.new(), rng: random.new(seed) }
}

pub fn Controller.show(edit self, signal: Signal, seconds: Int) {
  if not @log.add(Change { at: @now, signal }) { panic("time went backward") }
  @now += seconds
  @clock_error += @drift * seconds
}

pub fn Controller.serve(edit self, stage: StageId, green: Int) {
  @show(:lit(stage, :green), green)
  @show(:lit(stage, :amber), @junction.stages[stage].amber)
  @show(:lit(stage, :red), @junction.stages[stage].all_red)
}

// Runs whole cycles of a plan until that time has come. To get into step, it holds the main green.
pub fn Controller.run(edit self, plan_id: PlanId, until: Int) {
  plan = @junction.plans[plan_id]
  while @now < monday + until {
    var others = List<(StageId, Int)>()
    for allowance in plan.greens[1..] {
      if @has_traffic and allowance.may_skip and @rng.below(2) == 0 { continue }
      others.push((allowance.stage, @demand(allowance)))
    }

    var main_green = @demand(plan.greens[0])
    if plan.coordination is some(fixed) {
      rest = @junction.stages[main_stage].clearance()
        + others.sum(((stage, green)) => green + @junction.stages[stage].clearance())
      shortest = plan.greens[0].min - 1
      earliest = @now + shortest + if fixed.anchor is :start { rest } else { 0 }
      main_green =
        shortest + (monday + fixed.offset + @clock_error / 1000 - earliest).floor_mod(fixed.cycle)
    }

    @serve(main_stage, main_green)
    for (stage, green) in others { @serve(stage, green) }
  }
}

// Serves every stage for as long as a constable sees fit.
pub fn Controller.run_by_hand(edit self, until: Int) {
  while @now < monday + until {
    for stage in 0..@junction.stages.size {
      @serve(stage, if stage == main_stage { 100 + @rng.below(200) } else { 10 + @rng.below(90) })
    }
  }
}

fn Controller.demand(edit self, allowance: Allowance) -> Int {
  if not @has_traffic { return allowance.seconds }
  allowance.min + @rng.below(allowance.max - allowance.min + 1)
}

// The log so far, ended by the start of another cycle.
pub fn Controller.history(self) -> History {
  var ended = @log
  _ = ended.add(Change { at: @now, signal: :lit(main_stage, :green) })
  ended
}

pub fn Controller.cycles(self) -> List<Cycle> { cycles.separate(cycles.divide(@history(), 900)).0 }

pub fn Controller.gaps(self) -> List<Gap> { cycles.separate(cycles.divide(@history(), 900)).1 }

pub fn Controller.judged(self) -> List<Judged> {
  verdicts.judge(@junction, @cycles(), @gaps(), fixtures.leeway)
}

pub type PlanNumber = Int where 0 <= it <= 2
pub type Minutes = Int where 0 <= it <= 40

pub type Event =
  | run(plan: PlanNumber, Minutes)
  | by_hand(Minutes)
  | off(Minutes)
  | silence(Minutes)
  | set_clock(lateness: i8, drift: i8)
  | cut_in(green: u8)

pub fn Controller.play(edit self, event: Event) {
  elapsed = @now - monday
  match event {
    :run(plan, minutes) => @run(plan, until: elapsed + 60 * minutes)
    :by_hand(minutes) => @run_by_hand(until: elapsed + 60 * minutes)
    :off(minutes) => @show(:off, 60 * minutes)
    :silence(minutes) => @show(:lit(main_road, :green), 60 * minutes)
    :set_clock(lateness, drift) => {
      @clock_error = 1000 * Int(lateness)
      @drift = drift
    }
    :cut_in(green) => @show(:lit(if green % 2 == 0 { side_road } else { crossing }, :green), green)
  }
}

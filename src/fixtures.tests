// A small corridor that the tests share.
import time
import ./sheet { Allowance, Coordination, Junction, Leeway, Plan, Sheet, Slot, Stage, Timetable }

// The stages of every junction.
pub const main_road = 0
pub const side_road = 1
pub const crossing = 2

// The plans of every junction.
pub const night = 0
pub const peak = 1
pub const midday = 2

pub const hour = 3600
pub const monday = 20_822 * 86_400  // 2027-01-04 00:00:00

pub const leeway = Leeway { tolerance: 2, changeover: 300 }

fn plans(offset: u8) -> List<Plan> {
  [
    Plan {
      name: "night",
      greens: [
        Allowance { stage: main_road, seconds: 20, min: 15, max: 30 },
        Allowance { stage: side_road, seconds: 10, min: 7, max: 20, may_skip: true },
        Allowance { stage: crossing, seconds: 7, min: 7, max: 7, may_skip: true },
      ],
      coordination: none,
    },
    Plan {
      name: "peak",
      greens: [
        Allowance { stage: main_road, seconds: 60, min: 50, max: 90 },
        Allowance { stage: side_road, seconds: 30, min: 20, max: 40 },
        Allowance { stage: crossing, seconds: 10, min: 10, max: 10, may_skip: true },
      ],
      coordination: Coordination { cycle: 120, offset, anchor: :end },
    },
    Plan {
      name: "midday",
      greens: [
        Allowance { stage: main_road, seconds: 40, min: 35, max: 65 },
        Allowance { stage: side_road, seconds: 20, min: 15, max: 25 },
        Allowance { stage: crossing, seconds: 10, min: 10, max: 10, may_skip: true },
      ],
      coordination: Coordination { cycle: 90, offset, anchor: :start },
    },
  ]
}

fn timetables() -> List<Timetable> {
  [
    Timetable {
      name: "working day",
      days: [:mon, :tue, :wed, :thu, :fri, :sat],
      dates: [],
      slots: [
        Slot { start: 0, due: :plan(night) },
        Slot { start: 7 * hour, due: :plan(peak) },
        Slot { start: 11 * hour, due: :plan(midday) },
        Slot { start: 22 * hour, due: :plan(night) },
      ],
    },
    Timetable {
      name: "holiday",
      days: [:sun],
      dates: [time.Date { year: 2027, month: 1, day: 14 }],
      slots: [
        Slot { start: 0, due: :plan(night) },
        Slot { start: 9 * hour, due: :plan(midday) },
        Slot { start: 22 * hour, due: :plan(night) },
      ],
    },
  ]
}

pub fn junction(name: Str = "Hebbal", offset: u8 = 0, position_m: Int = 0) -> Junction {
  Junction {
    name,
    position_m,
    outbound: main_road,
    inbound: main_road,
    stages: [
      Stage { name: "A", amber: 3, all_red: 2 },
      Stage { name: "B", amber: 3, all_red: 2 },
      Stage { name: "P", is_for_pedestrians: true, walk: 7, amber: 8, all_red: 2 },
    ],
    plans: plans(offset),
    timetables: timetables(),
  }
}

// The junctions are 30 seconds apart, and their offsets give outbound traffic the whole main green.
pub fn corridor() -> Sheet {
  Sheet {
    corridor: "Ring Road",
    speed_kmh: 36,
    leeway,
    max_silence: 900,
    junctions: [junction("Hebbal"), junction("Nagawara", offset: 30, position_m: 300)],
  }
}

// On working days, the blinker takes the place of the night plan.
pub fn blinking(take approved: Junction) -> Junction {
  for edit slot in approved.timetables[0].slots {
    if slot.due == :plan(night) { slot.due = :blinker }
  }

  approved
}

// A small corridor that the tests share.
import ./sheet { Junction, Sheet, Stage }

// The stages of every junction.
pub const main_road = 0
pub const side_road = 1
pub const crossing = 2

pub const monday = 20_822 * 86_400  // 2027-01-04 00:00:00

pub fn junction(name: Str = "Hebbal") -> Junction {
  Junction {
    name,
    stages: [
      Stage { name: "A", amber: 3, all_red: 2 },
      Stage { name: "B", amber: 3, all_red: 2 },
      Stage { name: "P", is_for_pedestrians: true, walk: 7, amber: 8, all_red: 2 },
    ],
  }
}

pub fn corridor() -> Sheet {
  Sheet {
    corridor: "Ring Road",
    max_silence: 900,
    junctions: [junction("Hebbal"), junction("Nagawara")],
  }
}

// The approved timing sheets of one corridor. sheet_file.stet reads them.

// A length of time. Nothing on a sheet lasts longer than a day.
pub type Seconds = Int where 0 <= it <= 86_400

// A position in `Junction.stages`.
pub type StageId = Size

// Every cycle begins with the junction's first stage.
pub const main_stage = 0

// The parts of a stage, in the order in which they're shown. `red` is the all-red that ends it.
pub table Part | for_traffic: Str | for_pedestrians: Str {
  green        | "green"          | "walk"
  amber        | "amber"          | "flashing"
  red          | "all-red"        | "all-red"
}

pub data Stage {
  name: Text,
  is_for_pedestrians: Bool = false,
  walk: Seconds = 0,  // This is 0 if nobody crosses during the stage.
  amber: Seconds,     // For pedestrians, this is the flashing interval.
  all_red: Seconds,
}

// The shortest that this part may ever be, under any plan or under none.
pub fn Stage.minimum(self, part: Part) -> Seconds {
  match part {
    :green => @walk
    :amber => @amber
    :red => @all_red
  }
}

pub data Junction { name: Text, stages: List<Stage> }

pub data Sheet {
  corridor: Text,
  max_silence: Seconds,  // A log that's silent for longer has a gap.
  junctions: List<Junction>,
}

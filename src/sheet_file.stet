// Reads the timing sheets from JSON, and refuses any that contradict themselves.
import json { Json }
import ./sheet { Junction, Seconds, Sheet, Stage }

pub data InvalidSheet { reason: Text }

// Names are printed in the report, and have to match the log's.
type Name = Text where is_name(it), "must be one line, with no space at either end"

fn is_name(text: Str) -> Bool {
  not text.is_empty() and text == text.trim() and not text.chars.any(c => c.is_unsafe_to_print())
}

data SheetEntry is Json {
  corridor: Name,
  max_silence: Seconds = 900,
  junctions: List<JunctionEntry>,
}

data JunctionEntry is Json { name: Name, stages: List<StageEntry> }

data StageEntry is Json {
  name: Name,
  walk: Seconds?,
  amber: Seconds?,
  flashing: Seconds?,
  all_red: Seconds,
}

pub fn parse(source: [u8]) -> Sheet {
  entry = json.decode_strict<SheetEntry>(source) catch e { fail InvalidSheet { reason: "{e}" } }
  check_names("junction", entry.junctions.map(junction => junction.name))

  var junctions = List<Junction>()
  for junction in entry.junctions {
    junctions.push(within("junction {junction.name}", () => to_junction(junction)))
  }

  Sheet { corridor: entry.corridor, max_silence: entry.max_silence, junctions }
}

fn to_junction(entry: JunctionEntry) -> Junction {
  check_names("stage", entry.stages.map(stage => stage.name))
  stages = entry.stages.map(stage => within("stage {stage.name}", () => to_stage(stage)))
  Junction { name: entry.name, stages }
}

fn to_stage(entry: StageEntry) -> Stage {
  amber = match (entry.amber, entry.flashing, entry.walk) {
    (some(seconds), none, _) | (none, some(seconds), some(_)) => seconds
    else => fail InvalidSheet { reason: `needs either "amber", or both "walk" and "flashing"` }
  }

  Stage {
    name: entry.name,
    is_for_pedestrians: entry.flashing is not none,
    walk: entry.walk else 0,
    amber,
    all_red: entry.all_red,
  }
}

// Checks that there's at least one of a kind of thing, and that no two share a name.
fn check_names(kind: Str, names: [Name]) {
  if names.is_empty() { fail InvalidSheet { reason: "needs at least one {kind}" } }
  for at, name in names {
    if names[..at].has(name) {
      fail InvalidSheet { reason: "{kind} {name} is listed twice" }
    }
  }
}

// Adds the place to the reason for any failure.
fn within<T>(place: Str, convert: fn() -> T fails InvalidSheet) -> T {
  convert() catch e { fail InvalidSheet { reason: "{place}: {e.reason}" } }
}

// What `--cycles` writes, and which files it refuses to overwrite.
import random
import server/scenarios { read_file, read_file_bytes, run_command, write_file }
import /src/fixtures { hour }
import ./helpers/command { refused, with_files }
import ./helpers/logs {
  back_on_the_wrong_plan, cycle, cycles, log_text, quiet_day, repeated, show, sound_hebbal_log,
}
import ./helpers/sheets { airport_road, blinker_sheet, coordinated_sheet, nightly, ring_road }

test "--cycles lists every cycle and gap, but never over an input" with scenarios {
  with_files(ring_road(), sound_hebbal_log(), () => {
    expect run_command("sheet log --cycles out") == run_command("sheet log")
    expect read_file("out") == """
      junction,start,seconds,kind,verdict,due,running,greens
      Hebbal,2027-01-04 07:00:00,60,cycle,as approved,peak,,A:35 P:10
      Hebbal,2027-01-04 07:01:00,35,gap,partial cycle,,,

      """
    expect run_command("sheet log --cycles ./log") == refused("--cycles would overwrite log")
    expect run_command("sheet log --cycles missing/out").exit_code == 3
  })
}

test "--cycles cuts off time where it changes kind, and has the blinker as due" with scenarios {
  rows = show(",off", 7 * hour + 300)
    + show(",off", 60)
    + cycles(2)
    + show("A,green")
    + show(",off", 17 * hour + 330)
    + cycle()
    + show("A,green")
    + show(",off", 7 * hour - 270)
    + cycle()
    + show("A,green")
  with_files(blinker_sheet(nightly), log_text("Dairy Circle", "22:50:30", rows), () => {
    expect run_command("sheet log --cycles out").exit_code == 1
    expect read_file("out") == """
      junction,start,seconds,kind,verdict,due,running,greens
      Dairy Circle,2027-01-04 22:50:30,570,gap,signal off,,,
      Dairy Circle,2027-01-04 23:00:00,24930,gap,blinker,,,
      Dairy Circle,2027-01-05 05:55:30,60,gap,blinker,,,
      Dairy Circle,2027-01-05 05:56:30,60,cycle,not on blinker,blinker,,A:30 B:20
      Dairy Circle,2027-01-05 05:57:30,60,cycle,not on blinker,blinker,,A:30 B:20
      Dairy Circle,2027-01-05 05:58:30,90,gap,blinker,,,
      Dairy Circle,2027-01-05 06:00:00,61200,gap,signal off,,,
      Dairy Circle,2027-01-05 23:00:00,240,gap,blinker,,,
      Dairy Circle,2027-01-05 23:04:00,60,cycle,changing plan,blinker,,A:30 B:20
      Dairy Circle,2027-01-05 23:05:00,24930,gap,blinker,,,
      Dairy Circle,2027-01-06 06:00:30,60,cycle,as approved,day,,A:30 B:20

      """
  })
}

test "--cycles calls a cycle restarting, and still names the plan that it ran" with scenarios {
  with_files(coordinated_sheet(changeover: 120), back_on_the_wrong_plan(), () => {
    expect run_command("sheet log --cycles out").exit_code == 1
    expect (read_file("out") else "").lines()[4..8].join("\n") == """
      Dairy Circle,2027-01-04 10:03:00,300,gap,signal off,,,
      Dairy Circle,2027-01-04 10:08:00,80,cycle,restarting,day,evening,A:50 B:20
      Dairy Circle,2027-01-04 10:09:20,80,cycle,restarting,day,evening,A:50 B:20
      Dairy Circle,2027-01-04 10:10:40,80,cycle,wrong plan,day,evening,A:50 B:20
      """
  })
}

test "a log isn't lost if the name of the --cycles file is forgotten" with scenarios {
  rows = repeated(3, quiet_day()) + show("A,green")
  monday = log_text("Domlur", "12:00:00", rows)
  with_files(airport_road(), log_text("Domlur", "12:00:00", rows, date: "2027-01-05"), () => {
    write_file("day1.csv", monday)
    expect run_command("sheet --cycles day1.csv log")
      == refused("--cycles would overwrite day1.csv")
    expect read_file("day1.csv") == monday
  })
}

// What a header has besides the first three of a log's columns.
table Columns  | names: Str {
  usual        | "state"
  one_missing  | "note"
  one_repeated | "state;state"
  one_extra    | "state;note"
  one_unnamed  | "state;"
  one_padded   | " state"
  with_a_break | "state;the\nnote"
}

data Header {
  columns: Columns,
  order: u8,
  is_quoted: Bool,
  has_byte_order_mark: Bool,
  follows_a_blank_line: Bool,
  ends_with_cr_lf: Bool,
}

fn Header.text(self) -> Text {
  var names = "time;junction;stage;{@columns.names}".split(';').map(name => {
    if @is_quoted or name.has('\n') { "\"{name}\"" } else { copy name }
  })

  var rng = random.new(@order)
  rng.shuffle(edit names)

  ending = if @ends_with_cr_lf { "\r\n" } else { "\n" }
  (if @has_byte_order_mark { "\u{feff}" } else { "" })
    + (if @follows_a_blank_line { ending } else { "" })
    + names.join(",")
    + ending
}

test "--cycles spares just the files whose header a log may have, whatever comes after it" (
  header: Header,
  rest: List<u8>,
) with scenarios {
  contents = concat([header.text(), rest])
  with_files(ring_road(), sound_hebbal_log(), () => {
    write_file("out", header.text())
    is_accepted = run_command("sheet log out").exit_code == 0

    write_file("out", contents)
    result = run_command("sheet log --cycles out")
    if is_accepted {
      expect result == refused("--cycles would overwrite out")
      expect read_file_bytes("out") == contents
    } else {
      expect result == run_command("sheet log --cycles new")
      expect read_file("out") == read_file("new")
    }
  })
}

test "--cycles replaces an empty file, or one that it wrote earlier" with scenarios {
  with_files(ring_road(), sound_hebbal_log(), () => {
    write_file("out", "")
    for _ in 0..2 {
      expect run_command("sheet log --cycles out") == run_command("sheet log")
      expect read_file("out")?.count("\n") == 3
    }
  })
}

// Runs the real main on a simulated machine. The tests here are of the command line, and those in
// end_to_end/ use the same helpers for what each command does.
import random
import server/scenarios { CommandResult, read_file_bytes, run_command, write_file }
import ./end_to_end/samples { cut_short, one_night, summer, thaw, winter }
import ./model

// Runs a test's commands on a machine that has winter.txt and short.txt.
pub fn with_tool(scene: fn()) {
  scenarios.run(
    main,
    autostart: false,
    files: [("winter.txt", winter), ("short.txt", one_night)],
    scene,
  )
}

// Runs a test's commands once that calendar has been packed.
pub fn with_packed(text: Str, scene: fn()) {
  with_tool(() => {
    expect pack_calendar(text) == CommandResult {}
    scene()
  })
}

// Runs a test's commands once a random grid has been packed. Generated calendars would seldom call
// for a plan or have ties, so each night is drawn by itself.
pub fn with_packed_grid(start: model.Start, seed: u32, scene: fn(model.Grid, edit random.Rng)) {
  var rng = random.new(seed)
  length = 1 + rng.below(30)
  percent_free = 20 + rng.below(70)
  rows = List.filled_by(
    1 + rng.below(8),
    _ => List.filled_by(length, _ => rng.below(100) < percent_free),
  )
  grid = model.Grid { start, rows }
  with_packed(grid.calendar(), () => scene(grid, edit rng))
}

// Saves the text as the file "calendar", and packs that into the file "packed".
pub fn pack_calendar(text: Str) -> CommandResult {
  write_file("calendar", text)
  run_command("pack calendar --out packed")
}

// Saves the text as the file "index", and unpacks "packed" against it.
pub fn unpack_against(text: Str) -> CommandResult {
  write_file("index", text)
  run_command("unpack packed --sites index")
}

// Saves the text as the file "index", and looks for room in "packed" against it.
pub fn find_against(text: Str, arrive: Str, depart: Str, prefer: Str? = none) -> CommandResult {
  write_file("index", text)
  option = if prefer is some(name) { "--prefer \"{name}\"" } else { "" }
  run_command("find packed --sites index --arrive {arrive} --depart {depart} {option}")
}

pub fn refused(exit_code: u8, message: Str) -> CommandResult {
  CommandResult { exit_code, stderr: "campbits: {message}\n" }
}

test "the help shows --prefer" with scenarios {
  with_tool(() => {
    expect run_command("find --help").stdout.contains("--prefer NAME")
  })
}

test "a missing file or option is reported" with scenarios {
  with_tool(() => {
    expect run_command("pack none.txt -o out") == refused(2, "none.txt: no such file or folder")
    expect run_command("pack winter.txt").exit_code == 2
  })
}

test "an option that's given twice is refused, before any file is read or written" with scenarios {
  dates = "--arrive 2027-07-03 --depart 2027-07-06"
  find = "find none -s none {dates}"
  with_packed(summer, () => {
    expect run_command("find packed --sites calendar {dates} --prefer Meadow --prefer Pine")
      == refused(2, "--prefer was given twice (see --help)")
    for (command, option) in [
      ("pack calendar --out a --out b", "--out"),
      ("pack calendar -oa --out=a", "--out"),
      ("pack none --out a -o b", "--out"),
      ("unpack none -s none -s none", "--sites"),
      ("{find} --sites none", "--sites"),
      ("{find} --arrive 2027-07-03", "--arrive"),
      ("{find} --depart=2027-07-07", "--depart"),
      ("{find} --prefer A --prefer A", "--prefer"),
    ] {
      expect run_command(command) == refused(2, "{option} was given twice (see --help)")
    }

    expect read_file_bytes("a") is none and read_file_bytes("b") is none
  })
}

test "find explains a missing option or a bad date, before it reads any file" with scenarios {
  with_tool(() => {
    for (options, message) in [
      ("--arrive 2028-03-01 --depart 2028-03-02", "--sites is needed (see --help)"),
      ("-s none --depart 2028-03-02", "--arrive is needed (see --help)"),
      ("-s none --arrive 2028-03-01", "--depart is needed (see --help)"),
    ] {
      expect run_command("find none {options}") == refused(2, message)
    }

    expect run_command("find none -s none --arrive 2027-02-29 --depart soon")
      == refused(2, "--arrive: there's no such date as 2027-02-29")
    expect run_command("find none -s none --arrive 2028-02-29 --depart 2028-3-1")
      == refused(2, "--depart: expected a date as YYYY-MM-DD, but found \"2028-3-1\"")
    for depart in ["2028-03-01", "2028-02-29"] {
      expect run_command("find none -s none --arrive 2028-03-01 --depart {depart}")
        == refused(2, "--depart: the departure, {depart}, has to be after the arrival, 2028-03-01")
    }
  })
}

test "a bad date is reported ahead of a damaged file" with scenarios {
  with_tool(() => {
    write_file("packed", cut_short)
    expect find_against(thaw, "2100-02-29", "2100-03-02")
      == refused(2, "--arrive: there's no such date as 2100-02-29")
  })
}

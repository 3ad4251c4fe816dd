// These tests run the real main on a simulated machine.
import random
import server/scenarios {
  CommandResult, check_all_or_nothing, check_concurrent, main_host, read_file, read_file_bytes,
  run_command, write_file,
}
import ./end_to_end/samples {
  all_season, booking, cut_short, july, late_booking, meadow, nest, one_night, pine, spring, summer,
  thaw, winter,
}
import ./model

// Runs a test's commands on a machine that has winter.txt and short.txt.
pub fn with_tool(scene: fn()) {
  scenarios.run(
    main,
    autostart: false,
    files: [("winter.txt", winter), ("short.txt", one_night)],
    scene,
  )
}

// Runs a test's commands once that calendar has been packed.
pub fn with_packed(text: Str, scene: fn()) {
  with_tool(() => {
    expect pack_calendar(text) == CommandResult {}
    scene()
  })
}

// Runs a test's commands once a random grid has been packed. Generated calendars would seldom call
// for a plan or have ties, so each night is drawn by itself.
pub fn with_packed_grid(start: model.Start, seed: u32, scene: fn(model.Grid, edit random.Rng)) {
  var rng = random.new(seed)
  length = 1 + rng.below(30)
  percent_free = 20 + rng.below(70)
  rows = List.filled_by(
    1 + rng.below(8),
    _ => List.filled_by(length, _ => rng.below(100) < percent_free),
  )
  grid = model.Grid { start, rows }
  with_packed(grid.calendar(), () => scene(grid, edit rng))
}

// Saves the text as the file "calendar", and packs that into the file "packed".
pub fn pack_calendar(text: Str) -> CommandResult {
  write_file("calendar", text)
  run_command("pack calendar --out packed")
}

// Saves the text as the file "index", and unpacks "packed" against it.
pub fn unpack_against(text: Str) -> CommandResult {
  write_file("index", text)
  run_command("unpack packed --sites index")
}

// Saves the text as the file "index", and looks for room in "packed" against it.
pub fn find_against(text: Str, arrive: Str, depart: Str, prefer: Str? = none) -> CommandResult {
  write_file("index", text)
  option = if prefer is some(name) { "--prefer \"{name}\"" } else { "" }
  run_command("find packed --sites index --arrive {arrive} --depart {depart} {option}")
}

pub fn refused(exit_code: u8, message: Str) -> CommandResult {
  CommandResult { exit_code, stderr: "campbits: {message}\n" }
}

test "a missing file or option is reported" with scenarios {
  with_tool(() => {
    expect run_command("pack none.txt -o out") == refused(2, "none.txt: no such file or folder")
    expect run_command("pack winter.txt").exit_code == 2
  })
}

test "find explains a missing option or a bad date, before it reads any file" with scenarios {
  with_tool(() => {
    for (options, message) in [
      ("--arrive 2028-03-01 --depart 2028-03-02", "--sites is needed (see --help)"),
      ("-s none --depart 2028-03-02", "--arrive is needed (see --help)"),
      ("-s none --arrive 2028-03-01", "--depart is needed (see --help)"),
    ] {
      expect run_command("find none {options}") == refused(2, message)
    }

    expect run_command("find none -s none --arrive 2027-02-29 --depart soon")
      == refused(2, "--arrive: there's no such date as 2027-02-29")
    expect run_command("find none -s none --arrive 2028-02-29 --depart 2028-3-1")
      == refused(2, "--depart: expected a date as YYYY-MM-DD, but found \"2028-3-1\"")
    for depart in ["2028-03-01", "2028-02-29"] {
      expect run_command("find none -s none --arrive 2028-03-01 --depart {depart}")
        == refused(2, "--depart: the departure, {depart}, has to be after the arrival, 2028-03-01")
    }
  })
}

const holiday = """
  season 2027-12-26 through 2028-01-10
  site Pine
    open 2027-12-26 through 2028-01-07
    booked 2027-12-31 departs 2028-01-03
  site Cabin #2
    open 2027-12-26 through 2028-01-05
    booked 2027-12-30 departs 2028-01-04
  site Alder
    open 2027-12-27 through 2028-01-03
    booked 2027-12-28 departs 2027-12-29
  """

test "the preferred site is listed first, as the index spells it" with scenarios {
  stdout = """
    stay 2027-12-27 departs 2027-12-28 (1 night)
    fits 3 sites

    site Pine
      free 2027-12-26 through 2027-12-30 (5 nights)

    site Alder
      free 2027-12-27 (1 night)

    site Cabin #2
      free 2027-12-26 through 2027-12-29 (4 nights)

    """
  with_packed(holiday, () => {
    for name in ["Pine", " PINE "] {
      expect find_against(holiday, "2027-12-27", "2027-12-28", prefer: name)
        == CommandResult { stdout }
    }
  })
}

test "a preferred site that doesn't fit leaves the list as it was" with scenarios {
  stdout = """
    stay 2027-12-30 departs 2027-12-31 (1 night)
    fits 2 sites

    site Pine
      free 2027-12-26 through 2027-12-30 (5 nights)

    site Alder
      free 2027-12-29 through 2028-01-03 (6 nights)

    """
  with_packed(holiday, () => {
    expect find_against(holiday, "2027-12-30", "2027-12-31", prefer: "Cabin #2")
      == CommandResult { stdout }
  })
}

test "a plan starts on the preferred site, though another would last longer" with scenarios {
  stdout = """
    stay 2027-12-28 departs 2028-01-02 (5 nights)
    fits with 1 move

    site Cabin #2
      stay 2027-12-28 departs 2027-12-30 (2 nights)

    site Alder
      stay 2027-12-30 departs 2028-01-02 (3 nights)

    """
  with_packed(holiday, () => {
    expect find_against(holiday, "2027-12-28", "2028-01-02", prefer: "cabin  #2")
      == CommandResult { stdout }
  })
}

test "a plan moves to the preferred site, but no sooner than it has to move" with scenarios {
  stdout = """
    stay 2027-12-31 departs 2028-01-06 (6 nights)
    fits with 1 move

    site Alder
      stay 2027-12-31 departs 2028-01-04 (4 nights)

    site Pine
      stay 2028-01-04 departs 2028-01-06 (2 nights)

    """
  with_packed(holiday, () => {
    expect find_against(holiday, "2027-12-31", "2028-01-06", prefer: "Pine")
      == CommandResult { stdout }
  })
}

test "a preferred site leaves no room as it was" with scenarios {
  stdout = """
    stay 2028-01-07 departs 2028-01-10 (3 nights)
    no room
      nothing free 2028-01-08 through 2028-01-09 (2 nights)

    """
  with_packed(holiday, () => {
    expect find_against(holiday, "2028-01-07", "2028-01-10", prefer: "Pine")
      == CommandResult { exit_code: 5, stdout }
  })
}

test "a name that no site has is refused, before a stay that's outside the season" with scenarios {
  with_packed(holiday, () => {
    for name in ["Cabin", "Pine 2", "birch  Grove", "-x", "", " "] {
      for (arrive, depart) in [("2027-12-27", "2027-12-28"), ("2028-01-10", "2028-01-12")] {
        expect find_against(holiday, arrive, depart, prefer: name)
          == refused(2, "--prefer: no site is named \"{name}\"")
      }
    }

    expect find_against(holiday, "2028-01-10", "2028-01-12", prefer: "Pine") == refused(
      2,
      "packed: the stay has a night outside this file's season, "
        + "which is 2027-12-26 through 2028-01-10",
    )
  })
}

test "the help shows --prefer" with scenarios {
  with_tool(() => {
    expect run_command("find --help").stdout.contains("--prefer NAME")
  })
}

test "find matches the model, whichever site is preferred" (start: model.Start, seed: u32)
    with scenarios {
  with_packed_grid(start, seed, (grid, edit rng) => {
    for site in 0..grid.rows.size {
      arrival = rng.below(grid.length().ceil_div(2))
      departure = grid.length() - rng.below(grid.length() - arrival)
      (exit_code, stdout) = grid.answer(arrival, departure, site)
      expect find_against(grid.calendar(), grid.date(arrival), grid.date(departure), "{site}")
        == CommandResult { exit_code, stdout }
    }
  })
}

fn out_of_date(site: Str, date: Str) -> CommandResult {
  refused(
    6,
    "packed: this file is out of date: it has site {site} free on the night of {date}, "
      + "which is now booked or closed, so pack the calendar again",
  )
}

test "a site that's been booked since the last pack isn't offered" with scenarios {
  packed = "{july}site A\n{all_season}"
  with_tool(() => {
    expect pack_calendar(packed) == CommandResult {}
    expect find_against(packed + booking, "2027-07-03", "2027-07-06")
      == out_of_date("A", "2027-07-03")

    expect pack_calendar(packed + booking) == CommandResult {}
    expect find_against(packed + booking, "2027-07-03", "2027-07-06").exit_code == 5
  })
}

test "unpack still reads a file that find refuses as out of date" with scenarios {
  stdout = """
    season 2027-07-01 through 2027-07-10

    site Pine
      free 2027-07-03 through 2027-07-07 (5 nights)

    site Eagle’s Nest
      free 2027-07-01 through 2027-07-10 (10 nights)

    site Meadow
      no free nights

    """
  today = "{july}{pine}{late_booking}{nest}{booking}{meadow}"
  with_packed(summer, () => {
    expect find_against(today, "2027-07-03", "2027-07-06")
      == out_of_date("Eagle’s Nest", "2027-07-03")
    expect unpack_against(today) == CommandResult { stdout }
  })
}

test "out of date comes after what unpack refuses, and before the name or the stay" with scenarios {
  index = """
    site Pine
      closed 2027-07-07 through 2027-07-09
    site Eagle’s Nest
      closed 2027-07-01
    site Meadow

    """
  with_packed(summer, () => {
    expect find_against("{index}site Pine", "2027-07-03", "2027-07-06").exit_code == 1
    expect find_against("{index}site Ridge", "2027-07-03", "2027-07-06").exit_code == 4
    expect find_against(index, "2027-07-03", "2027-07-06", prefer: "Birch")
      == out_of_date("Pine", "2027-07-07")
    expect run_command("find packed -s index --arrive 2027-07-10 --depart 2027-07-12")
      == out_of_date("Pine", "2027-07-07")
  })
}

test "a closure below what looks like a switched-off site counts for the site above"
    with scenarios {
  with_tool(() => {
    expect pack_calendar("{july}site A\n{all_season}") == CommandResult {}
    expect find_against("site A\n# site flooded\nclosed 2027-07-04", "2027-07-03", "2027-07-06")
      == out_of_date("A", "2027-07-04")
  })
}

test "find matches the model, whatever dates its index has" (start: model.Start, seed: u32)
    with scenarios {
  with_packed_grid(start, seed, (grid, edit rng) => {
    (exit_code, stdout) = grid.answer(0, 1)
    for count in [1, 3, 20] {
      remarks = List.filled_by(count, _ => {
        span = model.Span { from: rng.below(grid.length() + 1), extra_nights: rng.below(4) }
        kind = model.Kind.all[rng.below(3)]
        model.Remark { site: rng.below(grid.rows.size + 1) - 1, dates: model.Dates { kind, span } }
      })

      found = find_against(grid.index(remarks), grid.date(0), grid.date(1))
      if grid.first_stale_night(remarks) is some((site, date)) {
        expect found == out_of_date("{site}", date)
      } else {
        expect found == CommandResult { exit_code, stdout }
      }
    }
  })
}

test "--prefer takes any apostrophe, and a canceled booking goes unnoticed" with scenarios {
  canceled = "{july}{pine}{nest}  booked 2027-07-11 departs 2027-07-14\n{meadow}"
  stdout = """
    stay 2027-07-03 departs 2027-07-06 (3 nights)
    fits 2 sites

    site Eagle’s Nest
      free 2027-07-01 through 2027-07-10 (10 nights)

    site Pine
      free 2027-07-03 through 2027-07-07 (5 nights)

    """
  with_packed(summer, () => {
    for name in ["Eagle’s Nest", "eagle's nest", "Eagle‘s Nest"] {
      expect find_against(canceled, "2027-07-03", "2027-07-06", prefer: name)
        == CommandResult { stdout }
    }
  })
}

test "an option that's given twice is refused, before any file is read or written" with scenarios {
  dates = "--arrive 2027-07-03 --depart 2027-07-06"
  find = "find none -s none {dates}"
  with_packed(summer, () => {
    expect run_command("find packed --sites calendar {dates} --prefer Meadow --prefer Pine")
      == refused(2, "--prefer was given twice (see --help)")
    for (command, option) in [
      ("pack calendar --out a --out b", "--out"),
      ("pack calendar -oa --out=a", "--out"),
      ("pack none --out a -o b", "--out"),
      ("unpack none -s none -s none", "--sites"),
      ("{find} --sites none", "--sites"),
      ("{find} --arrive 2027-07-03", "--arrive"),
      ("{find} --depart=2027-07-07", "--depart"),
      ("{find} --prefer A --prefer A", "--prefer"),
    ] {
      expect run_command(command) == refused(2, "{option} was given twice (see --help)")
    }

    expect read_file_bytes("a") is none and read_file_bytes("b") is none
  })
}

test "a preferred site is passed over until it adds no move" with scenarios {
  stdout = """
    stay 2100-02-26 departs 2100-03-04 (6 nights)
    fits with 2 moves

    site Birch
      stay 2100-02-26 departs 2100-02-28 (2 nights)

    site Cedar
      stay 2100-02-28 departs 2100-03-03 (3 nights)

    site Cr\u{ea}te 1
      stay 2100-03-03 departs 2100-03-04 (1 night)

    """
  with_packed(thaw, () => {
    expect find_against(thaw, "2100-02-26", "2100-03-04", prefer: "CR\u{ca}TE 1")
      == CommandResult { stdout }
  })
}

test "a closure that runs past the season makes a file out of date, outside the stay too"
    with scenarios {
  flooded = """
    site Birch
    site Cedar
      # site flooded
      closed 2100-03-01 through 2100-03-05
    site Cr\u{ea}te 1
    """
  with_packed(thaw, () => {
    expect find_against(flooded, "2100-02-26", "2100-02-27") == out_of_date("Cedar", "2100-03-01")
  })
}

test "a bad date is reported ahead of a damaged file" with scenarios {
  with_tool(() => {
    write_file("packed", cut_short)
    expect find_against(thaw, "2100-02-29", "2100-03-02")
      == refused(2, "--arrive: there's no such date as 2100-02-29")
  })
}

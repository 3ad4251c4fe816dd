// When `find` refuses a packed file as out of date.
import server/scenarios { CommandResult, run_command }
import ../main {
  find_against, pack_calendar, refused, unpack_against, with_packed, with_packed_grid, with_tool,
}
import ../model
import ./samples { all_season, booking, july, late_booking, meadow, nest, pine, summer, thaw }

fn out_of_date(site: Str, date: Str) -> CommandResult {
  refused(
    6,
    "packed: this file is out of date: it has site {site} free on the night of {date}, "
      + "which is now booked or closed, so pack the calendar again",
  )
}

test "a site that's been booked since the last pack isn't offered" with scenarios {
  packed = "{july}site A\n{all_season}"
  with_tool(() => {
    expect pack_calendar(packed) == CommandResult {}
    expect find_against(packed + booking, "2027-07-03", "2027-07-06")
      == out_of_date("A", "2027-07-03")

    expect pack_calendar(packed + booking) == CommandResult {}
    expect find_against(packed + booking, "2027-07-03", "2027-07-06").exit_code == 5
  })
}

test "a closure that runs past the season makes a file out of date, outside the stay too"
    with scenarios {
  flooded = """
    site Birch
    site Cedar
      # site flooded
      closed 2100-03-01 through 2100-03-05
    site Cr\u{ea}te 1
    """
  with_packed(thaw, () => {
    expect find_against(flooded, "2100-02-26", "2100-02-27") == out_of_date("Cedar", "2100-03-01")
  })
}

test "a closure below what looks like a switched-off site counts for the site above"
    with scenarios {
  with_tool(() => {
    expect pack_calendar("{july}site A\n{all_season}") == CommandResult {}
    expect find_against("site A\n# site flooded\nclosed 2027-07-04", "2027-07-03", "2027-07-06")
      == out_of_date("A", "2027-07-04")
  })
}

test "find matches the model, whatever dates its index has" (start: model.Start, seed: u32)
    with scenarios {
  with_packed_grid(start, seed, (grid, edit rng) => {
    (exit_code, stdout) = grid.answer(0, 1)
    for count in [1, 3, 20] {
      remarks = List.filled_by(count, _ => {
        span = model.Span { from: rng.below(grid.length() + 1), extra_nights: rng.below(4) }
        kind = model.Kind.all[rng.below(3)]
        model.Remark { site: rng.below(grid.rows.size + 1) - 1, dates: model.Dates { kind, span } }
      })

      found = find_against(grid.index(remarks), grid.date(0), grid.date(1))
      if grid.first_stale_night(remarks) is some((site, date)) {
        expect found == out_of_date("{site}", date)
      } else {
        expect found == CommandResult { exit_code, stdout }
      }
    }
  })
}

test "out of date comes after what unpack refuses, and before the name or the stay" with scenarios {
  index = """
    site Pine
      closed 2027-07-07 through 2027-07-09
    site Eagle’s Nest
      closed 2027-07-01
    site Meadow

    """
  with_packed(summer, () => {
    expect find_against("{index}site Pine", "2027-07-03", "2027-07-06").exit_code == 1
    expect find_against("{index}site Ridge", "2027-07-03", "2027-07-06").exit_code == 4
    expect find_against(index, "2027-07-03", "2027-07-06", prefer: "Birch")
      == out_of_date("Pine", "2027-07-07")
    expect run_command("find packed -s index --arrive 2027-07-10 --depart 2027-07-12")
      == out_of_date("Pine", "2027-07-07")
  })
}

test "unpack still reads a file that find refuses as out of date" with scenarios {
  stdout = """
    season 2027-07-01 through 2027-07-10

    site Pine
      free 2027-07-03 through 2027-07-07 (5 nights)

    site Eagle’s Nest
      free 2027-07-01 through 2027-07-10 (10 nights)

    site Meadow
      no free nights

    """
  today = "{july}{pine}{late_booking}{nest}{booking}{meadow}"
  with_packed(summer, () => {
    expect find_against(today, "2027-07-03", "2027-07-06")
      == out_of_date("Eagle’s Nest", "2027-07-03")
    expect unpack_against(today) == CommandResult { stdout }
  })
}

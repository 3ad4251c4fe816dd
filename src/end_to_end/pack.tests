// Which calendars `pack` takes, and how it explains the others.
import server/scenarios { CommandResult, read_file, read_file_bytes, run_command, write_file }
import ../main { find_against, pack_calendar, refused, unpack_against, with_packed, with_tool }
import ../model
import ./samples { all_season, booking, cut_short, july, nest, one_night, summer }

fn dates_left_behind(line: Int) -> CommandResult {
  refused(
    1,
    "calendar: line {line}: this comment looks like a site that's switched off, "
      + "but dates follow it: put # before those dates too, or reword the comment",
  )
}

fn never_open(line: Int) -> CommandResult {
  refused(1, "calendar: line {line}: this site is booked but never open")
}

test "a packed file takes one bit per site per night, and 53 bytes more" with scenarios {
  with_tool(() => {
    expect run_command("pack winter.txt --out packed") == CommandResult {}
    expect read_file_bytes("packed")?.size == 53 + (3 * 77).ceil_div(8)
  })
}

test "a bad calendar is explained, and the earlier file is kept" with scenarios {
  with_tool(() => {
    write_file("out", cut_short)
    write_file("bad.txt", "{one_night}\nclosed 2027-02-29")
    expect run_command("pack bad.txt -o out")
      == refused(1, "bad.txt: line 4: there's no such date as 2027-02-29")
    write_file("bad.txt", "{one_night}\nsite A")
    expect run_command("pack bad.txt -o out")
      == refused(1, "bad.txt: line 4: this site is already listed on line 2")
    expect read_file("out") == cut_short
  })
}

test "a double booking is refused, with the first night that the stays share" with scenarios {
  twice = "{july}site A\n{all_season}  booked 2027-07-05 departs 2027-07-08\n{booking}"
  with_tool(() => {
    expect pack_calendar(twice)
      == refused(1, "calendar: site A is booked twice on the night of 2027-07-05")
  })
}

test "no command takes a site that's listed twice, by its apostrophe" with scenarios {
  twice = "{july}site Eagle's Nest\n{all_season}{booking}{nest}"
  message = "line 5: this site is already listed on line 2"
  with_packed(summer, () => {
    expect pack_calendar(twice) == refused(1, "calendar: {message}")
    expect find_against(twice, "2027-07-03", "2027-07-06") == refused(1, "index: {message}")
    expect unpack_against(twice) == refused(1, "index: {message}")
  })
}

test "a booking that has been joined on to its site's line is refused" with scenarios {
  joined = """
    season 2027-07-01 through 2027-07-10
    site B booked 2027-07-03 departs 2027-07-06
      open 2027-07-01 through 2027-07-10
    """
  with_tool(() => {
    expect pack_calendar(joined) == refused(
      1,
      "calendar: line 2: this site's name has a date in it, but dates belong on a line of their own",
    )
    expect read_file_bytes("packed") is none
  })
}

test "the dates of a site that's switched off don't go to the site above" with scenarios {
  start = "season 2027-07-01 through 2027-07-10\nsite A\n  open 2027-07-01 through 2027-07-03\n"
  open = "  open 2027-07-01 through 2027-07-10\n"
  booked = "  booked 2027-07-03 departs 2027-07-06\n"
  with_tool(() => {
    for rest in ["# site B\n{open}", "  ##site B\n# {open}\n{booked}site C\n"] {
      expect pack_calendar(start + rest) == dates_left_behind(4)
      expect read_file_bytes("packed") is none
    }
  })
}

test "a comment that's wrapped before the word site doesn't take a booking" with scenarios {
  wrapped = """
    season 2027-07-01 through 2027-07-10
    site A
      open 2027-07-01 through 2027-07-10 # keep this
    site near the lake
      booked 2027-07-03 departs 2027-07-06
    """
  with_tool(() => {
    expect pack_calendar(wrapped) == never_open(4)
    expect read_file_bytes("packed") is none
  })
}

test "what only looks like a slip is packed, and an index may have the slip itself" with scenarios {
  lookalikes = """
    season 2027-07-01 through 2027-07-10
    site Lot 2027-07
      open 2027-07-01 through 2027-07-10 # site by the lake
      # Site flooded
      closed 2027-07-04 through 2027-07-05
    # site B
    #   open 2027-07-01 through 2027-07-10
    site Open Meadow
      open 2027-07-01 through 2027-07-03
      booked 2027-07-01 departs 2027-07-03
    """
  expected = """
    season 2027-07-01 through 2027-07-10

    site Lot 2027-07
      free 2027-07-01 through 2027-07-03 (3 nights)
      free 2027-07-06 through 2027-07-10 (5 nights)

    site Open Meadow
      free 2027-07-03 (1 night)

    """
  today = "site Lot 2027-07\n  # site flooded\n  closed 2027-07-04\nsite Open Meadow\n"
  with_tool(() => {
    write_file("packed", cut_short)
    expect pack_calendar(lookalikes) == CommandResult {}
    for index in [lookalikes, today] {
      expect unpack_against(index) == CommandResult { stdout: expected }
    }
  })
}

fn expect_outcome(text: Str, outcome: model.Outcome) {
  packing = pack_calendar(text)
  match outcome {
    :left_behind(line) => expect packing == dates_left_behind(line)
    :never_open(line) => expect packing == never_open(line)
    :report(stdout) => {
      expect packing == CommandResult {}
      expect unpack_against(text) == CommandResult { stdout }
    }
  }
}

test "packing and unpacking matches the model" (
  start: model.Start,
  season: model.Span,
  sites: model.Sites,
) with scenarios {
  drawn = sites.map(dates => model.Listing { dates })
  (drawn_text, drawn_outcome) = model.calendar_and_outcome(start, season, drawn)

  // A site as drawn may be booked but never open. Once it's opened, every input gives a report.
  opened = sites.map(dates => model.Listing { dates: model.opened(dates, season) })
  (text, outcome) = model.calendar_and_outcome(start, season, opened)
  expect outcome is :report(_)

  with_tool(() => {
    expect_outcome(drawn_text, drawn_outcome)
    expect_outcome(text, outcome)
  })
}

test "switching a site off never changes another's nights" (
  start: model.Start,
  season: model.Span,
  first: List<model.Dates>,
  others: model.Listings,
) with scenarios {
  sites = [model.Listing { dates: first }] + others
  (text, outcome) = model.calendar_and_outcome(start, season, sites)
  with_tool(() => expect_outcome(text, outcome))
}

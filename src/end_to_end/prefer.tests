// Which site `find --prefer` means, and how it changes the answer.
import server/scenarios { CommandResult }
import ../main { find_against, refused, with_packed, with_packed_grid }
import ../model
import ./samples { booking, july, meadow, nest, pine, summer, thaw }

const holiday = """
  season 2027-12-26 through 2028-01-10
  site Pine
    open 2027-12-26 through 2028-01-07
    booked 2027-12-31 departs 2028-01-03
  site Cabin #2
    open 2027-12-26 through 2028-01-05
    booked 2027-12-30 departs 2028-01-04
  site Alder
    open 2027-12-27 through 2028-01-03
    booked 2027-12-28 departs 2027-12-29
  """

test "the preferred site is listed first, as the index spells it" with scenarios {
  stdout = """
    stay 2027-12-27 departs 2027-12-28 (1 night)
    fits 3 sites

    site Pine
      free 2027-12-26 through 2027-12-30 (5 nights)

    site Alder
      free 2027-12-27 (1 night)

    site Cabin #2
      free 2027-12-26 through 2027-12-29 (4 nights)

    """
  with_packed(holiday, () => {
    for name in ["Pine", " PINE "] {
      expect find_against(holiday, "2027-12-27", "2027-12-28", prefer: name)
        == CommandResult { stdout }
    }
  })
}

test "a preferred site that doesn't fit leaves the list as it was" with scenarios {
  stdout = """
    stay 2027-12-30 departs 2027-12-31 (1 night)
    fits 2 sites

    site Pine
      free 2027-12-26 through 2027-12-30 (5 nights)

    site Alder
      free 2027-12-29 through 2028-01-03 (6 nights)

    """
  with_packed(holiday, () => {
    expect find_against(holiday, "2027-12-30", "2027-12-31", prefer: "Cabin #2")
      == CommandResult { stdout }
  })
}

test "a plan starts on the preferred site, though another would last longer" with scenarios {
  stdout = """
    stay 2027-12-28 departs 2028-01-02 (5 nights)
    fits with 1 move

    site Cabin #2
      stay 2027-12-28 departs 2027-12-30 (2 nights)

    site Alder
      stay 2027-12-30 departs 2028-01-02 (3 nights)

    """
  with_packed(holiday, () => {
    expect find_against(holiday, "2027-12-28", "2028-01-02", prefer: "cabin  #2")
      == CommandResult { stdout }
  })
}

test "a plan moves to the preferred site, but no sooner than it has to move" with scenarios {
  stdout = """
    stay 2027-12-31 departs 2028-01-06 (6 nights)
    fits with 1 move

    site Alder
      stay 2027-12-31 departs 2028-01-04 (4 nights)

    site Pine
      stay 2028-01-04 departs 2028-01-06 (2 nights)

    """
  with_packed(holiday, () => {
    expect find_against(holiday, "2027-12-31", "2028-01-06", prefer: "Pine")
      == CommandResult { stdout }
  })
}

test "a preferred site is passed over until it adds no move" with scenarios {
  stdout = """
    stay 2100-02-26 departs 2100-03-04 (6 nights)
    fits with 2 moves

    site Birch
      stay 2100-02-26 departs 2100-02-28 (2 nights)

    site Cedar
      stay 2100-02-28 departs 2100-03-03 (3 nights)

    site Cr\u{ea}te 1
      stay 2100-03-03 departs 2100-03-04 (1 night)

    """
  with_packed(thaw, () => {
    expect find_against(thaw, "2100-02-26", "2100-03-04", prefer: "CR\u{ca}TE 1")
      == CommandResult { stdout }
  })
}

test "a preferred site leaves no room as it was" with scenarios {
  stdout = """
    stay 2028-01-07 departs 2028-01-10 (3 nights)
    no room
      nothing free 2028-01-08 through 2028-01-09 (2 nights)

    """
  with_packed(holiday, () => {
    expect find_against(holiday, "2028-01-07", "2028-01-10", prefer: "Pine")
      == CommandResult { exit_code: 5, stdout }
  })
}

test "find matches the model, whichever site is preferred" (start: model.Start, seed: u32)
    with scenarios {
  with_packed_grid(start, seed, (grid, edit rng) => {
    for site in 0..grid.rows.size {
      arrival = rng.below(grid.length().ceil_div(2))
      departure = grid.length() - rng.below(grid.length() - arrival)
      (exit_code, stdout) = grid.answer(arrival, departure, site)
      expect find_against(grid.calendar(), grid.date(arrival), grid.date(departure), "{site}")
        == CommandResult { exit_code, stdout }
    }
  })
}

test "--prefer takes any apostrophe, and a canceled booking goes unnoticed" with scenarios {
  canceled = "{july}{pine}{nest}  booked 2027-07-11 departs 2027-07-14\n{meadow}"
  stdout = """
    stay 2027-07-03 departs 2027-07-06 (3 nights)
    fits 2 sites

    site Eagle’s Nest
      free 2027-07-01 through 2027-07-10 (10 nights)

    site Pine
      free 2027-07-03 through 2027-07-07 (5 nights)

    """
  with_packed(summer, () => {
    for name in ["Eagle’s Nest", "eagle's nest", "Eagle‘s Nest"] {
      expect find_against(canceled, "2027-07-03", "2027-07-06", prefer: name)
        == CommandResult { stdout }
    }
  })
}

test "a name that no site has is refused, before a stay that's outside the season" with scenarios {
  with_packed(holiday, () => {
    for name in ["Cabin", "Pine 2", "birch  Grove", "-x", "", " "] {
      for (arrive, depart) in [("2027-12-27", "2027-12-28"), ("2028-01-10", "2028-01-12")] {
        expect find_against(holiday, arrive, depart, prefer: name)
          == refused(2, "--prefer: no site is named \"{name}\"")
      }
    }

    expect find_against(holiday, "2028-01-10", "2028-01-12", prefer: "Pine") == refused(
      2,
      "packed: the stay has a night outside this file's season, "
        + "which is 2027-12-26 through 2028-01-10",
    )
  })
}

// The three kinds of answer that `find` gives, and the files and stays that it refuses.
import server/scenarios { CommandResult, run_command, write_file }
import ../main { find_against, refused, with_packed, with_packed_grid }
import ../model
import ./samples { cut_short, spring }

test "the sites that fit a stay are listed, with the shortest range first" with scenarios {
  stdout = """
    stay 2028-02-21 departs 2028-02-23 (2 nights)
    fits 3 sites

    site Cabin #2
      free 2028-02-21 through 2028-02-23 (3 nights)

    site Alder
      free 2028-02-20 through 2028-02-22 (3 nights)

    site Pine
      free 2028-02-20 through 2028-02-25 (6 nights)

    """
  with_packed(spring, () => {
    expect find_against(spring, "2028-02-21", "2028-02-23") == CommandResult { stdout }
  })
}

test "a stay that fits no single site gets a plan" with scenarios {
  stdout = """
    stay 2028-02-23 departs 2028-02-28 (5 nights)
    fits with 1 move

    site Pine
      stay 2028-02-23 departs 2028-02-26 (3 nights)

    site Alder
      stay 2028-02-26 departs 2028-02-28 (2 nights)

    """
  with_packed(spring, () => {
    expect find_against(spring, "2028-02-23", "2028-02-28") == CommandResult { stdout }
  })
}

test "a plan may return to a site, and needs only the names from the index" with scenarios {
  stdout = """
    stay 2028-02-24 departs 2028-03-03 (8 nights)
    fits with 2 moves

    site Pine
      stay 2028-02-24 departs 2028-02-26 (2 nights)

    site Cabin #2
      stay 2028-02-26 departs 2028-03-01 (4 nights)

    site Pine
      stay 2028-03-01 departs 2028-03-03 (2 nights)

    """
  names = "site Pine\nsite Cabin #2\nsite Alder\n"
  with_packed(spring, () => {
    expect find_against(names, "2028-02-24", "2028-03-03") == CommandResult { stdout }
  })
}

test "no room is an answer, which gives the nights that are full" with scenarios {
  stdout = """
    stay 2028-03-02 departs 2028-03-08 (6 nights)
    no room
      nothing free 2028-03-03 (1 night)
      nothing free 2028-03-05 through 2028-03-07 (3 nights)

    """
  with_packed(spring, () => {
    expect find_against(spring, "2028-03-02", "2028-03-08")
      == CommandResult { exit_code: 5, stdout }
  })
}

test "find matches the model" (start: model.Start, seed: u32) with scenarios {
  with_packed_grid(start, seed, (grid, edit rng) => {
    for arrival in 0..grid.length() by 3 {
      departure = arrival + 1 + rng.below(grid.length() - arrival)
      (exit_code, stdout) = grid.answer(arrival, departure)
      expect find_against(grid.calendar(), grid.date(arrival), grid.date(departure))
        == CommandResult { exit_code, stdout }
    }
  })
}

test "a party may depart on the day after the season's last night" with scenarios {
  stdout = """
    stay 2028-03-10 departs 2028-03-11 (1 night)
    fits 1 site

    site Pine
      free 2028-03-09 through 2028-03-10 (2 nights)

    """
  with_packed(spring, () => {
    expect find_against(spring, "2028-03-10", "2028-03-11") == CommandResult { stdout }
  })
}

test "a stay with a night outside the season is refused" with scenarios {
  with_packed(spring, () => {
    for (arrive, depart) in [("2028-03-10", "2028-03-12"), ("2028-02-19", "2028-02-21")] {
      expect find_against(spring, arrive, depart) == refused(
        2,
        "packed: the stay has a night outside this file's season, "
          + "which is 2028-02-20 through 2028-03-10",
      )
    }
  })
}

test "find refuses what unpack does, ahead of an unknown name or a stay outside the season"
    with scenarios {
  with_packed(spring, () => {
    write_file("cut.camp", cut_short)
    write_file("nameless.txt", "site")
    write_file("twice.txt", "site A\nsite a")
    write_file("sorted.txt", "site Alder\nsite Cabin #2\nsite Pine\n")
    for (files, exit_code) in [
      ("packed -s nameless.txt", 1),
      ("cut.camp -s twice.txt", 1),
      ("none.camp -s none.txt", 2),
      ("packed -s none.txt", 2),
      ("cut.camp -s calendar", 3),
      ("packed -s sorted.txt", 4),
    ] {
      expected = run_command("unpack {files}")
      expect expected.exit_code == exit_code and expected.stdout == ""
      for options in [
        "--arrive 2028-03-10 --depart 2028-03-12",
        "--arrive 2028-02-21 --depart 2028-02-23 --prefer Birch",
        "--arrive 2028-02-21 --depart 2028-02-23 --prefer ''",
      ] {
        expect run_command("find {files} {options}") == expected
      }
    }
  })
}

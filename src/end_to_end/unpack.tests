// What `unpack` prints, and how it refuses a bad index, another layout or a damaged file.
import server/scenarios { CommandResult, read_file_bytes, run_command, write_file }
import ../main { find_against, refused, unpack_against, with_packed }
import ./samples { cut_short, summer, thaw, winter }

const winter_report = """
  season 2027-12-20 through 2028-03-05

  site Lakeside 1
    free 2027-12-20 through 2027-12-29 (10 nights)
    free 2028-01-05 through 2028-02-26 (53 nights)
    free 2028-02-29 through 2028-03-05 (6 nights)

  site Cabin #2
    free 2028-02-28 (1 night)
    free 2028-03-02 (1 night)

  site Meadow
    no free nights

  """

test "free nights come back across the turn of the year and a leap day" with scenarios {
  with_packed(winter, () => {
    expect unpack_against(winter) == CommandResult { stdout: winter_report }
  })
}

test "only the sites and their order have to stay the same" with scenarios {
  with_packed(winter, () => {
    for index in ["site Lakeside 1\nsite Cabin #2\nsite Meadow", "{winter}\nopen 2028-01-01"] {
      expect unpack_against(index) == CommandResult { stdout: winter_report }
    }
  })
}

test "spacing, line ends and how an accent was typed don't change the layout" with scenarios {
  stdout = """
    season 2100-02-26 through 2100-03-03

    site Birch
      free 2100-02-26 through 2100-02-27 (2 nights)
      free 2100-03-03 (1 night)

    site Cedar
      free 2100-02-28 through 2100-03-02 (3 nights)

    site Cr\u{ea}te 1
      free 2100-02-26 (1 night)
      free 2100-03-03 (1 night)

    """
  with_packed(thaw, () => {
    expect unpack_against("site Birch\n  site   Cedar\nsite Cre\u{302}te\t1\n")
      == CommandResult { stdout }
  })
}

test "a bad index is blamed, and not the packed file" with scenarios {
  with_packed(winter, () => {
    expect unpack_against("site") == refused(1, "index: line 1: this site has no name")
    expect unpack_against("site A\nsite a")
      == refused(1, "index: line 2: this site is already listed on line 1")
  })
}

test "a file is refused once sites are added, removed or reordered" with scenarios {
  start = "packed: this file was made for a different site layout"
  with_packed(winter, () => {
    expect unpack_against("{winter}\nsite Ridge")
      == refused(4, "{start}: it has 3 sites, and the index has 4")
    expect unpack_against("site Lakeside 1\nsite Meadow")
      == refused(4, "{start}: it has 3 sites, and the index has 2")
    expect unpack_against("site Cabin #2\nsite Lakeside 1\nsite Meadow")
      == refused(4, "{start}: sites have been reordered, renamed or replaced")
  })
}

test "a change of case is another layout, but damage is reported first" with scenarios {
  upper = "site BIRCH\nsite Cedar\nsite Cr\u{ea}te 1\n"
  with_packed(thaw, () => {
    expect unpack_against(upper) == refused(
      4,
      "packed: this file was made for a different site layout: "
        + "sites have been reordered, renamed or replaced",
    )

    write_file("packed", cut_short)
    expect unpack_against(upper)
      == refused(3, "packed: this file is damaged: it ends before its header does")
  })
}

test "a changed apostrophe is another layout" with scenarios {
  with_packed(summer, () => {
    expect find_against(
      "site Pine\nsite Eagle's Nest\nsite Meadow",
      "2027-07-03",
      "2027-07-06",
    ).exit_code == 4
  })
}

test "a damaged file is refused" with scenarios {
  with_packed(winter, () => {
    var file = read_file_bytes("packed") else panic("it wasn't packed")
    write_file("packed", file[..60])
    expect unpack_against(winter)
      == refused(3, "packed: this file is damaged: it has 60 bytes, but its header calls for 82")

    file[60] ^= 1
    write_file("packed", file)
    expect unpack_against(winter)
      == refused(3, "packed: this file is damaged: its checksum doesn't match its contents")

    expect run_command("unpack winter.txt -s winter.txt")
      == refused(3, "winter.txt: this isn't a packed calendar, or its start is damaged")
  })
}

test "damage to a header is explained" with scenarios {
  with_packed(winter, () => {
    file = read_file_bytes("packed") else panic("it wasn't packed")
    start = "packed: this file is damaged"
    write_file("packed", file[..48])
    expect unpack_against(winter) == refused(3, "{start}: it ends before its header does")

    write_file("packed", concat([file[..4], [u8(2)], file[5..]]))
    expect unpack_against(winter)
      == refused(3, "{start} or from a newer campbits: its format is 2, and not 1")

    write_file("packed", concat([file[..5], [u8(0xff)], file[6..]]))
    expect unpack_against(winter)
      == refused(3, "{start}: its season or its number of sites is impossible")
  })
}

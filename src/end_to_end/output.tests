// Which files `pack` replaces, and what a failed save leaves behind.
import server/scenarios {
  CommandResult, check_all_or_nothing, check_concurrent, main_host, read_file, read_file_bytes,
  run_command, write_file,
}
import ../main { refused, with_packed, with_tool }
import ./samples { cut_short, one_night, winter }

fn not_replaced(name: Str) -> CommandResult {
  refused(2, "{name}: this isn't a packed file, so delete it first if it's really to be replaced")
}

test "a pack never replaces its own calendar" with scenarios {
  with_tool(() => {
    expect run_command("pack winter.txt -o ./winter.txt")
      == refused(2, "./winter.txt: the packed file would replace the calendar")
    expect read_file("winter.txt") == winter
  })
}

test "a pack never replaces another calendar, or a site index" with scenarios {
  with_tool(() => {
    for other in [winter, one_night, "site A\nsite B"] {
      write_file("other", other)
      expect run_command("pack winter.txt -o other") == not_replaced("other")
      expect read_file("other") == other
    }
  })
}

test "a pack never replaces notes, or a calendar that it can't read" with scenarios {
  mistyped = """
    season 2027-12-20 through 2028-03-05
    site A
      open 2027-12-20 thru 2028-03-05
      booked 2027-12-24 departs 2027-12-27
    """
  latin_1 = concat(["season 2027-12-20\nsite Cr", [u8(0xe8)], "te\n"])
  with_tool(() => {
    for other in [mistyped.bytes, "CAMPGROUND NOTES\nRing the plumber.\n".bytes, latin_1[..]] {
      write_file("other", other)
      expect run_command("pack short.txt --out other") == not_replaced("other")
      expect read_file_bytes("other") == other
    }
  })
}

test "a pack replaces an earlier packed file, even one that's empty or damaged" with scenarios {
  with_packed(winter, () => {
    file = read_file_bytes("packed") else panic("it wasn't packed")
    for earlier in [file[..], file[..0], file[..5], file[..60], cut_short.bytes] {
      write_file("out", earlier)
      expect run_command("pack short.txt -o out") == CommandResult {}
      expect run_command("unpack out -s short.txt").exit_code == 0
    }
  })
}

test "a pack spares a packed file whose first five bytes are damaged or cut short" with scenarios {
  with_packed(winter, () => {
    file = read_file_bytes("packed") else panic("it wasn't packed")
    at = each(0..5)
    var changed = copy file
    changed[at] += 1
    for earlier in [changed[..], file[at + 1..], file[..max(at, 1)]] {
      write_file("out", earlier)
      expect run_command("pack short.txt -o out") == not_replaced("out")
      expect read_file_bytes("out") == earlier
    }
  })
}

test "a full disk or a forbidden output is reported, and the earlier file is kept" with scenarios {
  with_tool(() => {
    write_file("out", cut_short)
    main_host().edit_disk(disk => { disk.denied = ["out"] })
    expect run_command("pack winter.txt -o out") == refused(2, "out: access is denied")

    main_host().edit_disk(disk => {
      disk.denied = []
      disk.free_bytes = 0
    })

    expect run_command("pack winter.txt -o out") == refused(2, "out: the disk is full")
    expect read_file("out") == cut_short
  })
}

test "whatever fails, the packed file is the old one or the new one" with scenarios {
  with_tool(() => {
    expect run_command("pack short.txt -o out") == CommandResult {}
    check_all_or_nothing("pack winter.txt -o out")
  })
}

test "two packs to one file act as if one ran after the other" with scenarios {
  with_tool(() => check_concurrent("pack winter.txt -o out", "pack short.txt -o out"))
}

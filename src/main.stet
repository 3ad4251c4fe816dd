// The command line: reads the files, calls the codec, and reports what went wrong.
must not panic

import cli
import io
import system
import ./calendar
import ./convert
import ./entries
import ./packed_file
import ./report

// Packs a campsite calendar into one bit per site per night, and unpacks it again.
type Command =
  | pack(calendar: cli.File, Pack)  // pack a text calendar
  | unpack(file: cli.File, Unpack)  // print each site's free nights

data Pack {
  out: cli.File,  // where to save the packed file
}

data Unpack {
  sites: cli.File,  // the site index: today's calendar, or just its site lines
}

Command is cli.Cli
Pack is cli.Cli { out as "-o --out FILE" }
Unpack is cli.Cli { sites as "-s --sites CALENDAR" }

table Trouble  | exit_code: u8 {
  bad_calendar | 1
  cannot_run   | 2
  damaged_file | 3
  other_layout | 4
}

data Refusal { trouble: Trouble, message: Text }

fn refusal(trouble: Trouble, file: cli.File, reason: Str) -> Refusal {
  Refusal { trouble, message: "{file.text()}: {reason}" }
}

fn pack(source: cli.File, out: cli.File) {
  // A packed file has no names or bookings, so the calendar couldn't be recovered from it.
  if io.is_same_file(source.path(), out.path()) {
    fail refusal(:cannot_run, out, "the packed file would replace the calendar")
  }

  text = io.read(source.path())
  packed = convert.pack(text) catch e { fail refusal(:bad_calendar, source, "{e}") }
  io.save_or_print(out.path(), add => add(packed))
}

fn unpack(source: cli.File, sites: cli.File) {
  packed = io.read(source.path())
  text = io.read(sites.path())
  unpacked = convert.unpack(packed, text) catch e {
    fail match e {
      entries.BadLine(line) => refusal(:bad_calendar, sites, "{line}")
      calendar.Mistake(mistake) => refusal(:bad_calendar, sites, "{mistake}")
      packed_file.Unreadable(damage) => refusal(:damaged_file, source, "{damage}")
      packed_file.OtherLayout(layout) => refusal(:other_layout, source, "{layout}")
    }
  }

  report.print(unpacked.free, unpacked.index)
}

fn run(command: Command) {
  match command {
    :pack(source, options) => pack(source, options.out)
    :unpack(source, options) => unpack(source, options.sites)
  }
}

// Prints the message on standard error, with any control characters escaped, and returns the code.
fn complain(trouble: Trouble, message: Str) -> u8 {
  io.report(trouble.exit_code, "campbits: {system.unquoted_line(message)}")
}

fn main() -> u8 {
  command = cli.read<Command>("campbits") catch e { return cli.report(e) }
  run(command) catch e {
    return match e {
      Refusal(refused) => complain(refused.trouble, refused.message)
      io.Error(error) => complain(:cannot_run, error.unquoted())
    }
  }

  0
}

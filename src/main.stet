// The command line: reads the files, calls the codec, and reports what went wrong.
import cli
import io
import system
import ./availability
import ./calendar
import ./packed_file

// Packs a campsite calendar into one bit per site per night.
type Command =
  | pack(calendar: cli.File, Pack)  // pack a text calendar

data Pack {
  out: cli.File,  // where to save the packed file
}

Command is cli.Cli
Pack is cli.Cli { out as "-o --out FILE" }

table Trouble  | exit_code: u8 {
  bad_calendar | 1
  cannot_run   | 2
}

data Refusal { trouble: Trouble, message: Text }

fn refusal(trouble: Trouble, file: cli.File, reason: Str) -> Refusal {
  Refusal { trouble, message: "{file.text()}: {reason}" }
}

fn pack(source: cli.File, out: cli.File) {
  // A packed file has no names or bookings, so the calendar couldn't be recovered from it.
  if io.is_same_file(source.path(), out.path()) {
    fail refusal(:cannot_run, out, "the packed file would replace the calendar")
  }

  text = io.read(source.path())
  season = calendar.read(text) catch e { fail refusal(:bad_calendar, source, "{e}") }
  packed = packed_file.encode(availability.of(season), season.index())
  io.save_or_print(out.path(), add => add(packed))
}

fn run(command: Command) {
  match command {
    :pack(source, options) => pack(source, options.out)
  }
}

// Prints the message on standard error, with any control characters escaped, and returns the code.
fn report(trouble: Trouble, message: Str) -> u8 {
  io.report(trouble.exit_code, "campbits: {system.unquoted_line(message)}")
}

fn main() -> u8 {
  command = cli.read<Command>("campbits") catch e { return cli.report(e) }
  run(command) catch e {
    return match e {
      Refusal(refused) => report(refused.trouble, refused.message)
      io.Error(error) => report(:cannot_run, error.unquoted())
    }
  }

  0
}

// The command line: reads the files, calls the codec, and reports what went wrong.
must not panic

part output

import cli
import io
import system
import ./calendar { Mistake }
import ./convert
import ./entries { BadLine }
import ./nights { Night, Stay, date_text }
import ./packed_file { OtherLayout, Unreadable, begins_as_packed, signature }
import ./report
import ./search { OutsideSeason }
import ./site_index { NoSuchSite }
import ./staleness { OutOfDate }

// Packs a campsite calendar into one bit per site per night, unpacks it, and finds room in it.
type Command =
  | pack(calendar: cli.File, Pack)  // pack a text calendar
  | unpack(file: cli.File, Unpack)  // print each site's free nights
  | find(file: cli.File, Find)      // find room for a stay

data Pack {
  out: cli.File,  // where to save the packed file
}

data Unpack {
  sites: cli.File,  // the site index: today's calendar, or just its site lines
}

data Find {
  sites: cli.File,       // the site index: today's calendar, or just its site lines
  arrive: Text,          // the day of arrival, as YYYY-MM-DD
  depart: Text,          // the day of departure, whose night isn't part of the stay
  prefer: cli.AnyText?,  // the whole name of a site that the party has asked for
}

Command is cli.Cli
Pack is cli.Cli { out as "-o --out FILE" }
Unpack is cli.Cli { sites as "-s --sites CALENDAR" }

Find is cli.Cli {
  sites as "-s --sites CALENDAR",
  arrive as "--arrive DATE",
  depart as "--depart DATE",
  prefer as "--prefer NAME"
}

// How a command ends if nothing goes wrong.
table Outcome | exit_code: u8 {
  done        | 0
  no_room     | 5
}

table Trouble  | exit_code: u8 {
  bad_calendar | 1
  cannot_run   | 2
  damaged_file | 3
  other_layout | 4
  out_of_date  | 6
}

data Refusal { trouble: Trouble, message: Text }

fn refusal(trouble: Trouble, file: cli.File, reason: Str) -> Refusal {
  Refusal { trouble, message: "{file.text()}: {reason}" }
}

fn pack(source: cli.File, out: cli.File) {
  claim never uses files except [files.read, save]

  // It saves nothing but the packing of the calendar that it read, and never over that calendar.
  claim before save(to, packed) {
    to == out.path()
      and io.is_same_file(source.path(), out.path()) returned false
      and any io.read(from, _) returned text {
        from == source.path() and convert.pack(text) returns file and file == packed
      }
  }

  // It never replaces a file that has anything in it, unless that begins as a packed file does.
  // Nor does it add to a calendar or an index, by way of a standard stream.
  claim before save(to, _) {
    (any io.stat(at) returned found { at == to and not is_filled_file(found) })
      or if standard_streams.has(out.text()) {
        any io.read(at, _) returned earlier { at == to and calendar.read_index(earlier) fails }
      } else {
        every earlier: List<u8> {
          if io.holds(to.display(), earlier) { begins_as_packed(earlier) }
        }
      }
  }

  claim if succeeds { save returned _ }

  // A good calendar is only refused for what's in the output.
  claim if fails Refusal(_) {
    io.is_same_file returned true
      or check_output(out) failed Refusal(_)
      or any io.read(from, _) returned text { from == source.path() and convert.pack(text) fails }
  }

  // A packed file has no names or bookings, so the calendar couldn't be recovered from it.
  if io.is_same_file(source.path(), out.path()) {
    fail refusal(:cannot_run, out, "the packed file would replace the calendar")
  }

  text = io.read(source.path())
  packed = convert.pack(text) catch e { fail refusal(:bad_calendar, source, "{e}") }

  check_output(out)
  save(out.path(), packed)
}

fn unpack(source: cli.File, sites: cli.File) {
  claim never uses files except [files.read]

  // It prints the report of the file and the index that it read, and nothing else.
  claim if succeeds {
    any io.read(file_path, _) returned file {
      any io.read(index_path, _) returned text {
        file_path == source.path()
          and index_path == sites.path()
          and convert.unpack(file, text) returns unpacked
          and io.printed() == report.text_of(unpacked.free, unpacked.index)
      }
    }
  }

  // It only refuses what can't be unpacked, and then prints no nights at all.
  claim if fails Refusal(_) {
    io.printed() == [] and any io.read(file_path, _) returned file {
      any io.read(index_path, _) returned text {
        file_path == source.path()
          and index_path == sites.path()
          and convert.unpack(file, text) fails
      }
    }
  }

  unpacked = with_files(source, sites, (take file, take text) => convert.unpack(file, text))
  report.print(unpacked.free, unpacked.index)
}

fn find(source: cli.File, sites: cli.File, stay: Stay, prefer: Text?) -> Outcome {
  claim never uses files except [files.read]

  // It prints the answer for the file and the index that it read, and nothing else.
  claim if succeeds {
    any io.read(file_path, _) returned file {
      any io.read(index_path, _) returned text {
        file_path == source.path()
          and index_path == sites.path()
          and convert.find(file, text, stay, prefer) returns found
          and io.printed() == report.answer_text(stay, found.answer, found.index)
          and (result == :no_room) == (found.answer is :no_room(_))
      }
    }
  }

  // It only refuses what can't be answered, and then prints nothing.
  claim if fails Refusal(_) {
    io.printed() == [] and any io.read(file_path, _) returned file {
      any io.read(index_path, _) returned text {
        file_path == source.path()
          and index_path == sites.path()
          and convert.find(file, text, stay, prefer) fails
      }
    }
  }

  found =
    with_files(source, sites, (take file, take text) => convert.find(file, text, stay, prefer))
  report.print_answer(stay, found.answer, found.index)
  if found.answer is :no_room(_) { :no_room } else { :done }
}

// Reads both files, and hands their bytes over to the work of `unpack` or `find`. Each failure of
// that work is blamed on the file or the option at fault.
fn with_files<T>(
  source: cli.File,
  sites: cli.File,
  work: fn(
    take List<u8>,
    take List<u8>,
  ) -> T fails BadLine | Mistake | Unreadable | OtherLayout | OutOfDate | NoSuchSite | OutsideSeason,
) -> T {
  packed = io.read(source.path())
  index_text = io.read(sites.path())
  work(packed, index_text) catch e {
    fail match e {
      BadLine(line) => refusal(:bad_calendar, sites, "{line}")
      Mistake(mistake) => refusal(:bad_calendar, sites, "{mistake}")
      Unreadable(damage) => refusal(:damaged_file, source, "{damage}")
      OtherLayout(layout) => refusal(:other_layout, source, "{layout}")
      OutOfDate(stale) => refusal(:out_of_date, source, "{stale}")
      NoSuchSite(unknown) => Refusal { trouble: :cannot_run, message: "--prefer: {unknown}" }
      OutsideSeason(outside) => refusal(:cannot_run, source, "{outside}")
    }
  }
}

fn read_stay(arrive: Str, depart: Str) -> Stay {
  claim if succeeds { are_dates_of(result, arrive, depart) }
  claim every stay: Stay {
    if are_dates_of(stay, arrive, depart) { succeeds }
  }

  arrival = read_date("--arrive", arrive)
  departure = read_date("--depart", depart)
  if departure <= arrival { fail bad_option("--depart", :no_nights(arrival, departure)) }
  Stay { arrival, departure }
}

spec fn are_dates_of(stay: Stay, arrive: Str, depart: Str) -> Bool {
  arrive == date_text(stay.arrival) and depart == date_text(stay.departure)
}

fn read_date(option: Str, word: Str) -> Night {
  entries.parse_date(word) catch problem { fail bad_option(option, problem) }
}

fn bad_option(option: Str, problem: entries.Problem) -> Refusal {
  Refusal { trouble: :cannot_run, message: "{option}: {problem}" }
}

fn run(command: Command) -> Outcome {
  claim never uses files except [pack, unpack, find]
  claim before pack(source, out) {
    command is :pack(named, options) and source == named and out == options.out
  }

  claim before unpack(source, sites) {
    command is :unpack(named, options) and source == named and sites == options.sites
  }

  claim before find(source, sites, stay, prefer) {
    command is :find(named, options)
      and source == named
      and sites == options.sites
      and are_dates_of(stay, options.arrive, options.depart)
      and prefer == options.prefer?.text()
  }

  claim if succeeds {
    (result == :done and (pack returned _ or unpack returned _))
      or any find(_, _, _, _) returned outcome { result == outcome }
  }

  match command {
    :pack(source, options) => pack(source, options.out)
    :unpack(source, options) => unpack(source, options.sites)
    :find(source, options) => {
      stay = read_stay(options.arrive, options.depart)
      return find(source, options.sites, stay, options.prefer?.text())
    }
  }

  :done
}

// Prints the message on standard error, with any control characters escaped, and returns the code.
fn complain(trouble: Trouble, message: Str) -> u8 {
  io.report(trouble.exit_code, "campbits: {system.unquoted_line(message)}")
}

fn main() -> u8 {
  claim never uses files except [run]
  claim run called or cli.read failed _
  claim if run called { (result == 0) == (run returned :done) }
  claim if run called { (result == 5) == (run returned :no_room) }

  command = cli.read<Command>("campbits", reject_repeats: true) catch e { return cli.report(e) }
  outcome = run(command) catch e {
    return match e {
      Refusal(refused) => complain(refused.trouble, refused.message)
      io.Error(error) => complain(:cannot_run, error.unquoted())
    }
  }

  outcome.exit_code
}

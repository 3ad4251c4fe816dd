// Which outputs `pack` may replace, and how it saves one. This is a part of main, since no other
// module may use files.
part of main

// A save adds to these, and doesn't replace the file that they may be redirected to.
const standard_streams: List<Text> = [
  "/dev/stdout", "/dev/fd/1", "/proc/self/fd/1", "/dev/stderr", "/dev/fd/2", "/proc/self/fd/2",
]

// Refuses an output that has something in it which saving there would spoil.
fn check_output(out: cli.File) {
  claim never uses files except [files.read]

  // It never refuses a new file, an empty one, a pipe or a device, or one that was packed before.
  claim if fails Refusal(_) {
    (any io.stat(at) returned found { at == out.path() and is_filled_file(found) })
      and if standard_streams.has(out.text()) {
        any io.read(at, _) returned earlier {
          at == out.path() and calendar.read_index(earlier) succeeds
        }
      } else {
        every earlier: List<u8> {
          if io.holds(out.path().display(), earlier) { not begins_as_packed(earlier) }
        }
      }
  }

  // Reading a pipe or a terminal would wait, and the empty file of a `>` may not be ours to read.
  stat = io.stat(out.path()) else return
  if stat.kind != :file or stat.size == 0 { return }

  if standard_streams.has(out.text()) {
    contents = io.read(out.path())
    _ = calendar.read_index(contents) catch _ { return }
    fail refusal(:cannot_run, out, "the packed file would replace a calendar or a site index")
  }

  if io.open(out.path()).read_exact(0, signature.size) != signature {
    fail refusal(
      :cannot_run,
      out,
      "this isn't a packed file, so delete it first if it's really to be replaced",
    )
  }
}

spec fn is_filled_file(found: io.Stat?) -> Bool {
  found is some(stat) and stat.kind == :file and stat.size != 0
}

// Replaces the file all at once. It's a function of its own so that claims can name its bytes.
fn save(to: Path, packed: [u8]) {
  claim never uses files except [io.save_or_print]
  claim before io.save_or_print(out, _) { out == to }

  // A write that failed is never passed off as done.
  claim if succeeds { io.save_or_print returned _ }

  io.save_or_print(to, add => add(packed))
}

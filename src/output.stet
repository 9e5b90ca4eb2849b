// Gets a command's text to standard output.
import cores
import io
import ./failures { Failure }

fn incomplete(error: io.Error) -> Failure {
  :write_failed("the output is incomplete: {error.text()}")
}

pub fn print(fill: fn(fn([u8]) fails io.Error) fails io.Error) {
  io.with_stdout(fill) catch e { fail incomplete(e) }
}

// A core writes about this many lines at a time, which stay in its cache until they're printed.
pub const batch_lines = 1024
const usual_line_size = 72

// Prints a report of about `lines` lines for each of `count` samples. `write(text, from, to)` adds
// the text for those in `from..to`, and is called on all cores.
pub fn print_reports(count: Size, lines: Size, write: concurrent fn(edit List<u8>, Size, Size)) {
  batch = batch_lines / lines + 1
  if count <= batch {
    var text = List<u8>()
    write(edit text, 0, count)
    return print(add => add(text))
  }

  _ = cores.fold(
    List.filled_by(count.ceil_div(batch), i => Size(i * batch)),
    :in_order,
    0,
    start => {
      var text = List<u8>()
      text.reserve_exact(batch * lines * usual_line_size)
      write(edit text, start, min(start + batch, count))
      text
    },
    (edit _, take text) => print(add => add(text)),
  )
}

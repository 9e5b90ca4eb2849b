// Gets a command's text to standard output.
import cores
import io
import unix { Stderr }
import ./failures { Failure }
import ./pairing { Pairing }
import ./reports { Format }

fn incomplete(error: io.Error) -> Failure {
  :write_failed("the output is incomplete: {error.text()}")
}

pub fn print(fill: fn(fn([u8]) fails io.Error) fails io.Error) {
  io.with_stdout(fill) catch e { fail incomplete(e) }
}

// What goes around the samples' reports.
pub type Frame { heading: Text, is_spaced: Bool }

// If the stacks differ, a student has to be told of the sieves first. Those lines go in the
// heading. But a table has to be alone on standard output, so for one this writes them to
// standard error at once.
pub fn begin(format: Format, paired: Pairing) -> Frame {
  var preface = ""
  if paired.stacks_differ {
    lines = reports.sieves_text(paired)
    match format {
      :text => preface = "{lines}\n"
      :csv => write_to_stderr(lines)
    }
  }

  Frame { heading: preface + format.header, is_spaced: format.is_spaced }
}

fn write_to_stderr(sieve_lines: Str) {
  if Stderr.write(sieve_lines) is :failed(reason) {
    fail Failure.write_failed("the lines about the sieves couldn't be written: {reason}")
  }
}

inline fn Frame.has_space_before(self, sample: Size) -> Bool { @is_spaced and sample > 0 }

// Prints the heading, and then the report on each of `count` samples.
pub fn Frame.print_each(self, count: Size, report: fn(Size) -> Text) {
  print(add => {
    add(@heading)
    for sample in 0..count {
      if @has_space_before(sample) { add("\n") }
      add(report(sample))
    }
  })
}

// A core writes about this many lines at a time, which stay in its cache until they're printed.
pub const batch_lines = 1024
const usual_line_size = 72

// As `print_each`, on all cores, for reports of about `lines` lines. `add_report` adds one sample's
// to the text. Each batch of them gets a copy of `scratch` to work in.
pub fn Frame.print_in_batches<S: Copy>(
  self,
  count: Size,
  lines: Size,
  scratch: S,
  add_report: concurrent fn(edit List<u8>, Size, edit S),
) {
  batch = batch_lines / lines + 1
  if count <= batch {
    var text = copy @heading.bytes
    @add_batch(edit text, 0, count, scratch, add_report)
    return print(add => add(text))
  }

  print(add => add(@heading))
  _ = cores.fold(
    List.filled_by(count.ceil_div(batch), i => Size(i * batch)),
    :in_order,
    0,
    start => {
      var text = List<u8>()
      text.reserve_exact(batch * lines * usual_line_size)
      @add_batch(edit text, start, min(start + batch, count), scratch, add_report)
      text
    },
    (edit _, take text) => print(add => add(text)),
  )
}

fn Frame.add_batch<S>(
  self,
  edit text: List<u8>,
  from: Size,
  to: Size,
  take scratch: S,
  add_report: fn(edit List<u8>, Size, edit S),
) {
  for sample in from..to {
    if @has_space_before(sample) { text.push('\n') }
    add_report(edit text, sample, edit scratch)
  }
}

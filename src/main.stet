// The `sand` command. It exits with 1 for a mistake in the data, with 2 for a wrong option or a
// file that can't be read, and with 3 if output was lost.
import cli
import cores
import io
import system
import unix { Stderr }
import ./loading { Plan }
import ./made_up { Collection }
import ./packed { PackedSheet }
import ./pairing { Pairing }
import ./quick_reports { Chart, Figures }
import ./ranking { Count }
import ./reports
import ./search { Library }
import ./sheets { Sheet }
import ./sieves { Stack }

// Finds the beaches and riverbeds whose grain sizes are most like a sieved sample's.
type Command =
  // list each sample's closest references
  | rank(references: cli.File, samples: cli.File, RankOptions)
  // show where each sample differs from its best match
  | compare(references: cli.File, samples: cli.File, CompareOptions)
  // print a made-up file. COLLECTION is references or samples
  | generate(collection: Collection, GenerateOptions)

data RankOptions {
  top: Count = 5,  // how many references to list
  sample: Text?,   // only the sample with this name
  csv: Bool,       // print the matches as a CSV table, for a spreadsheet
  estimate: Bool,  // also use the samples' sieves that the references lack, by estimating
  plain: Bool,     // check one reference at a time, which is slower and gives the same answer
}

data CompareOptions {
  sample: Text?,   // only the sample with this name
  estimate: Bool,  // also use the samples' sieves that the references lack, by estimating
  plain: Bool,     // check one reference at a time, which is slower and gives the same answer
}

data GenerateOptions {
  count: Count?,  // how many rows, in place of 20,000 references or 300 samples
  seed: Int = 1,  // another number makes up other data
}

Command is cli.Cli
CompareOptions is cli.Cli { sample as "--sample NAME" }
GenerateOptions is cli.Cli { count as "--count N", seed as "--seed N" }
RankOptions is cli.Cli { top as "-n --top N", sample as "--sample NAME" }

// Each case holds the message for the user.
type Failure = bad_data(Text) | read_failed(Text) | write_failed(Text)

// Reads a regular file a piece at a time. If anything is amiss it returns none, and leaves the
// answer or the message to `load_whole`.
fn load_in_pieces(path: Path) -> PackedSheet? {
  {
    // Opening a named pipe just to look at it could cost us what its writer sends.
    if (try io.stat(path)).kind is not :file { return none }
    file = io.open(path)
    file.fail_if_changed(() => {
      size = file.size()
      some(loading.load(:file(file), size, Plan.for_size(size)))
    })
  } catch _ {
    none
  }
}

fn read_bytes(file: cli.File) -> List<u8> {
  io.read(file.path()) catch e { fail Failure.read_failed("{e.unquoted()}") }
}

fn parse(file: cli.File, bytes: [u8]) -> Sheet {
  sheets.parse(bytes) catch e { fail Failure.bad_data("{file.text()}: {e}") }
}

fn check_has_rows(file: cli.File, rows: Size) {
  if rows == 0 {
    fail Failure.bad_data("{file.text()}: there are no rows below the header")
  }
}

// `file` is the samples'.
fn pair(file: cli.File, references: Stack, samples: Stack, may_estimate: Bool) -> Pairing {
  Pairing(references, samples, may_estimate) catch e {
    labels = references.sieves.map(sieve => sieve.label()).join(", ")
    is_curable = e.count_with_estimates >= pairing.fewest_sieves
    advice = if is_curable { ". With --estimate there would be enough" } else { "" }
    fail Failure.bad_data(
      "{file.text()}: a match needs {pairing.fewest_sieves} sieves, and this file has {e.count} "
        + "that can be used. The references' sieves are {labels}{advice}"
    )
  }
}

fn check_name_was_found(file: cli.File, name: Str, rows: Size) {
  if rows == 0 {
    fail Failure.bad_data("{file.text()}: no sample is named \"{name}\"")
  }
}

fn load_whole(file: cli.File) -> PackedSheet {
  bytes = read_bytes(file)
  quick = some(loading.load(:bytes(bytes), bytes.size, Plan.for_size(bytes.size))) catch _ { none }
  quick else PackedSheet(parse(file, bytes))
}

fn read_sheet(file: cli.File) -> PackedSheet {
  sheet = load_in_pieces(file.path()) else load_whole(file)
  check_has_rows(file, sheet.count())
  sheet
}

// Both files, on the sieves that are used. There's at least one row in each.
data Inputs<T> { references: T, samples: T, paired: Pairing }

fn read_inputs(
  references_file: cli.File,
  samples_file: cli.File,
  only: Text?,
  may_estimate: Bool,
) -> Inputs<PackedSheet> {
  // They save a large run about 6% of its time, and a small one doesn't get any.
  cores.use_huge_pages()
  references = read_sheet(references_file)
  var samples = read_sheet(samples_file)
  paired = pair(samples_file, references.stack, samples.stack, may_estimate)
  if only is some(name) {
    samples.keep_named(name)
    check_name_was_found(samples_file, name, samples.count())
  }

  Inputs {
    references: references.restacked(paired.for_references()),
    samples: samples.restacked(paired.for_samples()),
    paired,
  }
}

fn read_sheet_plainly(file: cli.File) -> Sheet {
  sheet = parse(file, read_bytes(file))
  check_has_rows(file, sheet.specimens.size)
  sheet
}

fn read_inputs_plainly(
  references_file: cli.File,
  samples_file: cli.File,
  only: Text?,
  may_estimate: Bool,
) -> Inputs<Sheet> {
  references = read_sheet_plainly(references_file)
  var samples = read_sheet_plainly(samples_file)
  paired = pair(samples_file, references.stack, samples.stack, may_estimate)
  if only is some(name) {
    samples.specimens.retain(specimen => specimen.name == name)
    check_name_was_found(samples_file, name, samples.specimens.size)
  }

  Inputs {
    references: paired.for_references().sheet(references),
    samples: paired.for_samples().sheet(samples),
    paired,
  }
}

// It's ready to give each of the class `count` matches.
fn library_of(
  take references: PackedSheet,
  class: PackedSheet,
  count: Count,
  paired: Pairing,
) -> Library {
  depth = search.best_depth(references.count())
  var library = Library(references, depth)

  // Estimated curves are often hard to tell apart by their outlines, and are slow to measure.
  if paired.estimated().has(true) { library.prepare_for(class, count) }
  library
}

fn incomplete(error: io.Error) -> Failure {
  :write_failed("the output is incomplete: {error.text()}")
}

fn print(fill: fn(fn([u8]) fails io.Error) fails io.Error) {
  io.with_stdout(fill) catch e { fail incomplete(e) }
}

// A core writes about this many lines at a time, which stay in its cache until they're printed.
pub const batch_lines = 1024
const usual_line_size = 72

// Prints a report of about `lines` lines for each of `count` samples. `write(text, from, to)` adds
// the text for those in `from..to`, and is called on all cores.
fn print_reports(count: Size, lines: Size, write: concurrent fn(edit List<u8>, Size, Size)) {
  batch = batch_lines / lines + 1
  if count <= batch {
    var text = List<u8>()
    write(edit text, 0, count)
    return print(add => add(text))
  }

  _ = cores.fold(
    List.filled_by(count.ceil_div(batch), i => Size(i * batch)),
    :in_order,
    0,
    start => {
      var text = List<u8>()
      text.reserve_exact(batch * lines * usual_line_size)
      write(edit text, start, min(start + batch, count))
      text
    },
    (edit _, take text) => print(add => add(text)),
  )
}

fn generate(collection: Collection, options: GenerateOptions) {
  count = options.count else collection.usual_count
  print(add => made_up.write(collection, count, options.seed, add))
}

// Nothing but the table may go to standard output, yet a student has to be told of any estimates.
fn report_sieves(paired: Pairing) {
  if paired.references == paired.samples { return }

  lines = reports.sieves_text(paired).trim_end() + "\n"
  if Stderr.write(lines) is :failed(reason) {
    fail Failure.write_failed("the lines about the sieves couldn't be written: {reason}")
  }
}

// The two plain commands are what the quick ones are tested against, so they pack nothing.
fn rank_plainly(references_file: cli.File, samples_file: cli.File, options: RankOptions) {
  Inputs { references, samples, paired } =
    read_inputs_plainly(references_file, samples_file, options.sample, options.estimate)
  rankings = ranking.rank_all(references.curves(), samples.curves(), options.top)
  if options.csv { report_sieves(paired) }
  print(
    add => for i, sample in samples.specimens {
      if options.csv {
        if i == 0 { add(reports.csv_header) }
        add(reports.ranking_csv(sample, rankings[i], at => references.specimens[at]))
      } else {
        if i > 0 { add("\n") } else { add(reports.sieves_text(paired)) }
        add(reports.ranking_text(sample, rankings[i], at => references.specimens[at]))
      }
    }
  )
}

fn compare_plainly(references_file: cli.File, samples_file: cli.File, options: CompareOptions) {
  Inputs { references, samples, paired } =
    read_inputs_plainly(references_file, samples_file, options.sample, options.estimate)
  rankings = ranking.rank_all(references.curves(), samples.curves(), 1)
  estimated = paired.estimated()
  print(
    add => for i, sample in samples.specimens {
      if i > 0 { add("\n") } else { add(reports.sieves_text(paired)) }
      best = references.specimens[rankings[i][0].reference]
      add(reports.comparison_text(references.stack, estimated, sample, best))
    }
  )
}

fn rank(references_file: cli.File, samples_file: cli.File, options: RankOptions) {
  Inputs { references, samples: class, paired } =
    read_inputs(references_file, samples_file, options.sample, options.estimate)
  library = library_of(references, class, options.top, paired)
  rankings = library.rank_all(class, options.top)
  samples = class.addresses()
  if options.csv { report_sieves(paired) }
  print_reports(samples.size, rankings.length + 2, (edit text, from, to) => {
    for i in from..to {
      rankings.prefetch(i, library.sheet)
      sample = class.record(samples[i])
      if options.csv {
        if i == 0 { text.extend(reports.csv_header) }
        quick_reports.add_ranking_csv(edit text, sample, rankings.of(i), library.sheet)
      } else {
        if i > 0 { text.push('\n') } else { text.extend(reports.sieves_text(paired)) }
        quick_reports.add_ranking(edit text, sample, rankings.of(i), library.sheet)
      }
    }
  })
}

fn compare(references_file: cli.File, samples_file: cli.File, options: CompareOptions) {
  Inputs { references, samples: class, paired } =
    read_inputs(references_file, samples_file, options.sample, options.estimate)
  library = library_of(references, class, 1, paired)
  rankings = library.rank_all(class, 1)
  samples = class.addresses()
  chart = Chart(class.stack, paired.estimated())
  print_reports(samples.size, class.stack.sieves.size + 6, (edit text, from, to) => {
    var figures = Figures(chart)
    for i in from..to {
      if i > 0 { text.push('\n') } else { text.extend(reports.sieves_text(paired)) }
      rankings.prefetch(i, library.sheet)
      best = rankings.of(i)[0]
      (sample, reference) = (class.record(samples[i]), library.sheet.record(best.reference))
      chart.add_comparison(edit text, sample, reference, best.distance, edit figures)
    }
  })
}

fn run(command: Command) {
  // No part of a table on another stack is printed until the lines about its sieves are written.
  claim before io.with_stdout(_) {
    if command is :rank(_, _, options) and options.csv {
      any Pairing.new(references, samples, _) returned paired {
        references == samples
          or any Stderr.write(lines) returned :done {
            lines == reports.sieves_text(paired).trim_end().bytes + "\n".bytes
          }
      }
    }
  }

  claim never uses Stdout except [io.with_stdout]

  match command {
    :rank(references, samples, options) if options.plain =>
      rank_plainly(references, samples, options)
    :rank(references, samples, options) => rank(references, samples, options)
    :compare(references, samples, options) if options.plain =>
      compare_plainly(references, samples, options)
    :compare(references, samples, options) => compare(references, samples, options)
    :generate(collection, options) => generate(collection, options)
  }
}

// Prints the message on standard error, with any control characters escaped, and returns the code.
fn report_error(exit_code: u8, message: Str) -> u8 {
  io.report(exit_code, "sand: {system.unquoted_line(message)}")
}

// No option may be given twice.
fn read_command() -> Command {
  command = cli.read<Command>("sand", reject_repeats: true)

  // That lets a flag be repeated. Each has only a long name, and no value or operand can look like
  // one before a bare `--`.
  var given = Set<Text>()
  for argument in Env.args() {
    if argument == "--" { break }
    if argument.starts_with("--") and not given.add(argument) {
      fail cli.invalid("sand", "{system.unquoted_line(argument)} was given twice")
    }
  }

  command
}

fn main() -> u8 {
  command = read_command() catch e { return cli.report(e) }
  run(command) catch failure {
    return match failure {
      :bad_data(message) => report_error(1, message)
      :read_failed(message) => report_error(2, message)
      :write_failed(message) => report_error(3, message)
    }
  }

  0
}

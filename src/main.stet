// The `sand` command. It exits with 1 for a mistake in the data, with 2 for a wrong option or a
// file that can't be read, and with 3 if output was lost.
import cli
import cores
import io
import system
import unix { Stderr }
import ./failures { Failure }
import ./loading { Plan }
import ./made_up { Collection }
import ./options { Command, CompareOptions, GenerateOptions, RankOptions, read_command }
import ./output { print }
import ./packed { PackedSheet }
import ./pairing { Pairing }
import ./quick_reports { Chart, Figures }
import ./ranking { Count }
import ./reports
import ./search { Library }
import ./sheets { Sheet }
import ./sieves { Stack }

// Reads a regular file a piece at a time. If anything is amiss it returns none, and leaves the
// answer or the message to `load_whole`.
fn load_in_pieces(path: Path) -> PackedSheet? {
  {
    // Opening a named pipe just to look at it could cost us what its writer sends.
    if (try io.stat(path)).kind is not :file { return none }
    file = io.open(path)
    file.fail_if_changed(() => {
      size = file.size()
      some(loading.load(:file(file), size, Plan.for_size(size)))
    })
  } catch _ {
    none
  }
}

fn read_bytes(file: cli.File) -> List<u8> {
  io.read(file.path()) catch e { fail Failure.read_failed("{e.unquoted()}") }
}

fn parse(file: cli.File, bytes: [u8]) -> Sheet {
  sheets.parse(bytes) catch e { fail Failure.bad_data("{file.text()}: {e}") }
}

fn check_has_rows(file: cli.File, rows: Size) {
  if rows == 0 {
    fail Failure.bad_data("{file.text()}: there are no rows below the header")
  }
}

// `file` is the samples'.
fn pair(file: cli.File, references: Stack, samples: Stack, may_estimate: Bool) -> Pairing {
  Pairing(references, samples, may_estimate) catch e {
    labels = references.sieves.map(sieve => sieve.label()).join(", ")
    is_curable = e.count_with_estimates >= pairing.fewest_sieves
    advice = if is_curable { ". With --estimate there would be enough" } else { "" }
    fail Failure.bad_data(
      "{file.text()}: a match needs {pairing.fewest_sieves} sieves, and this file has {e.count} "
        + "that can be used. The references' sieves are {labels}{advice}"
    )
  }
}

fn check_name_was_found(file: cli.File, name: Str, rows: Size) {
  if rows == 0 {
    fail Failure.bad_data("{file.text()}: no sample is named \"{name}\"")
  }
}

fn load_whole(file: cli.File) -> PackedSheet {
  bytes = read_bytes(file)
  quick = some(loading.load(:bytes(bytes), bytes.size, Plan.for_size(bytes.size))) catch _ { none }
  quick else PackedSheet(parse(file, bytes))
}

fn read_sheet(file: cli.File) -> PackedSheet {
  sheet = load_in_pieces(file.path()) else load_whole(file)
  check_has_rows(file, sheet.count())
  sheet
}

// Both files, on the sieves that are used. There's at least one row in each.
data Inputs<T> { references: T, samples: T, paired: Pairing }

fn read_inputs(
  references_file: cli.File,
  samples_file: cli.File,
  only: Text?,
  may_estimate: Bool,
) -> Inputs<PackedSheet> {
  // They save a large run about 6% of its time, and a small one doesn't get any.
  cores.use_huge_pages()
  references = read_sheet(references_file)
  var samples = read_sheet(samples_file)
  paired = pair(samples_file, references.stack, samples.stack, may_estimate)
  if only is some(name) {
    samples.keep_named(name)
    check_name_was_found(samples_file, name, samples.count())
  }

  Inputs {
    references: references.restacked(paired.for_references()),
    samples: samples.restacked(paired.for_samples()),
    paired,
  }
}

fn read_sheet_plainly(file: cli.File) -> Sheet {
  sheet = parse(file, read_bytes(file))
  check_has_rows(file, sheet.specimens.size)
  sheet
}

fn read_inputs_plainly(
  references_file: cli.File,
  samples_file: cli.File,
  only: Text?,
  may_estimate: Bool,
) -> Inputs<Sheet> {
  references = read_sheet_plainly(references_file)
  var samples = read_sheet_plainly(samples_file)
  paired = pair(samples_file, references.stack, samples.stack, may_estimate)
  if only is some(name) {
    samples.specimens.retain(specimen => specimen.name == name)
    check_name_was_found(samples_file, name, samples.specimens.size)
  }

  Inputs {
    references: paired.for_references().sheet(references),
    samples: paired.for_samples().sheet(samples),
    paired,
  }
}

// It's ready to give each of the class `count` matches.
fn library_of(
  take references: PackedSheet,
  class: PackedSheet,
  count: Count,
  paired: Pairing,
) -> Library {
  depth = search.best_depth(references.count())
  var library = Library(references, depth)

  // Estimated curves are often hard to tell apart by their outlines, and are slow to measure.
  if paired.estimated().has(true) { library.prepare_for(class, count) }
  library
}

fn generate(collection: Collection, options: GenerateOptions) {
  count = options.count else collection.usual_count
  print(add => made_up.write(collection, count, options.seed, add))
}

// The two plain commands are what the quick ones are tested against, so they pack nothing.
fn rank_plainly(references_file: cli.File, samples_file: cli.File, options: RankOptions) {
  Inputs { references, samples, paired } =
    read_inputs_plainly(references_file, samples_file, options.sample, options.estimate)
  rankings = ranking.rank_all(references.curves(), samples.curves(), options.top)
  format = options.format()
  output.begin(format, paired).print_each(rankings.size, i => {
    reports.ranking_text(format, samples.specimens[i], rankings[i], at => references.specimens[at])
  })
}

fn compare_plainly(references_file: cli.File, samples_file: cli.File, options: CompareOptions) {
  Inputs { references, samples, paired } =
    read_inputs_plainly(references_file, samples_file, options.sample, options.estimate)
  rankings = ranking.rank_all(references.curves(), samples.curves(), 1)
  estimated = paired.estimated()
  output.begin(:text, paired).print_each(rankings.size, i => {
    best = references.specimens[rankings[i][0].reference]
    reports.comparison_text(references.stack, estimated, samples.specimens[i], best)
  })
}

fn rank(references_file: cli.File, samples_file: cli.File, options: RankOptions) {
  Inputs { references, samples: class, paired } =
    read_inputs(references_file, samples_file, options.sample, options.estimate)
  library = library_of(references, class, options.top, paired)
  rankings = library.rank_all(class, options.top)
  samples = class.addresses()
  format = options.format()
  frame = output.begin(format, paired)
  frame.print_in_batches(samples.size, rankings.length + 2, (), (edit text, i, edit _) => {
    rankings.prefetch(i, library.sheet)
    sample = class.record(samples[i])
    quick_reports.add_ranking(edit text, format, sample, rankings.of(i), library.sheet)
  })
}

fn compare(references_file: cli.File, samples_file: cli.File, options: CompareOptions) {
  Inputs { references, samples: class, paired } =
    read_inputs(references_file, samples_file, options.sample, options.estimate)
  library = library_of(references, class, 1, paired)
  rankings = library.rank_all(class, 1)
  samples = class.addresses()
  chart = Chart(class.stack, paired.estimated())
  frame = output.begin(:text, paired)
  lines = class.stack.sieves.size + 6
  frame.print_in_batches(samples.size, lines, Figures(chart), (edit text, i, edit figures) => {
    rankings.prefetch(i, library.sheet)
    best = rankings.of(i)[0]
    (sample, reference) = (class.record(samples[i]), library.sheet.record(best.reference))
    chart.add_comparison(edit text, sample, reference, best.distance, edit figures)
  })
}

fn run(command: Command) {
  // No part of a table on another stack is printed until the lines about its sieves are written.
  claim before io.with_stdout(_) {
    if command is :rank(_, _, options) and options.csv {
      any Pairing.new(references, samples, _) returned paired {
        references == samples
          or any Stderr.write(lines) returned :done { lines == reports.sieves_text(paired).bytes }
      }
    }
  }

  claim never uses Stdout except [io.with_stdout]

  match command {
    :rank(references, samples, options) if options.plain =>
      rank_plainly(references, samples, options)
    :rank(references, samples, options) => rank(references, samples, options)
    :compare(references, samples, options) if options.plain =>
      compare_plainly(references, samples, options)
    :compare(references, samples, options) => compare(references, samples, options)
    :generate(collection, options) => generate(collection, options)
  }
}

// Prints the message on standard error, with any control characters escaped, and returns the code.
fn report_error(exit_code: u8, message: Str) -> u8 {
  io.report(exit_code, "sand: {system.unquoted_line(message)}")
}

fn main() -> u8 {
  command = read_command() catch e { return cli.report(e) }
  run(command) catch failure {
    return match failure {
      :bad_data(message) => report_error(1, message)
      :read_failed(message) => report_error(2, message)
      :write_failed(message) => report_error(3, message)
    }
  }

  0
}

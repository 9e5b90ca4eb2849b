// The `sand` command. It exits with 1 for a mistake in the data, with 2 for a wrong option or a
// file that can't be read, and with 3 if output was lost.
import cli
import io
import system
import ./made_up { Collection }
import ./ranking { Count }
import ./reports
import ./search
import ./sheets { Sheet, Specimen }

// Finds the beaches and riverbeds whose grain sizes are most like a sieved sample's.
type Command =
  // list each sample's closest references
  | rank(references: cli.File, samples: cli.File, RankOptions)
  // show where each sample differs from its best match
  | compare(references: cli.File, samples: cli.File, CompareOptions)
  // print a made-up file. COLLECTION is references or samples
  | generate(collection: Collection, GenerateOptions)

data RankOptions {
  top: Count = 5,  // how many references to list
  sample: Text?,   // only the sample with this name
  plain: Bool,     // check one reference at a time, which is slower and gives the same answer
}

data CompareOptions {
  sample: Text?,  // only the sample with this name
}

data GenerateOptions {
  count: Count?,  // how many rows, in place of 20,000 references or 300 samples
  seed: Int = 1,  // another number makes up other data
}

Command is cli.Cli
CompareOptions is cli.Cli { sample as "--sample NAME" }
GenerateOptions is cli.Cli { count as "--count N", seed as "--seed N" }
RankOptions is cli.Cli { top as "-n --top N", sample as "--sample NAME" }

// Each case holds the message for the user.
type Failure = bad_data(Text) | read_failed(Text) | write_failed(Text)

// References and samples that went through the same sieves. There's at least one of each.
data Inputs { references: Sheet, samples: Sheet }

fn read_sheet(file: cli.File) -> Sheet {
  text = io.read_text(file.path()) catch e { fail Failure.read_failed("{e.unquoted()}") }
  sheet = sheets.parse(text) catch e { fail Failure.bad_data("{file.text()}: {e}") }
  if sheet.specimens.is_empty() {
    fail Failure.bad_data("{file.text()}: there are no rows below the header")
  }

  sheet
}

fn read_inputs(references_file: cli.File, samples_file: cli.File, only: Text?) -> Inputs {
  references = read_sheet(references_file)
  var samples = read_sheet(samples_file)
  if samples.stack != references.stack {
    labels = references.stack.sieves.map(sieve => sieve.label()).join(",")
    fail Failure.bad_data(
      "{samples_file.text()}: the header needs the references' sieves: {labels}"
    )
  }

  if only is some(name) {
    samples.specimens.retain(specimen => specimen.name == name)
    if samples.specimens.is_empty() {
      fail Failure.bad_data("{samples_file.text()}: no sample is named \"{name}\"")
    }
  }

  Inputs { references, samples }
}

fn print(fill: fn(fn([u8]) fails io.Error) fails io.Error) {
  io.with_stdout(fill) catch e {
    fail Failure.write_failed("the output is incomplete: {e.text()}")
  }
}

// Prints the text for each sample, with a blank line between them.
fn print_each(samples: [Specimen], describe: fn(Int, Specimen) -> Text) {
  print(
    add => for i, sample in samples {
      if i > 0 { add("\n") }
      add(describe(i, sample))
    }
  )
}

fn generate(collection: Collection, options: GenerateOptions) {
  count = options.count else collection.usual_count
  print(add => made_up.write(collection, count, options.seed, add))
}

fn rank(inputs: Inputs, options: RankOptions) {
  (references, samples) = (inputs.references.curves(), inputs.samples.curves())
  rankings = if options.plain {
    ranking.rank_all(references, samples, options.top)
  } else {
    search.rank_all(references, samples, options.top)
  }

  print_each(inputs.samples.specimens, (i, sample) => {
    reports.ranking_text(sample, rankings[i], inputs.references.specimens)
  })
}

fn compare(inputs: Inputs) {
  rankings = search.rank_all(inputs.references.curves(), inputs.samples.curves(), 1)
  print_each(inputs.samples.specimens, (i, sample) => {
    best = inputs.references.specimens[rankings[i][0].reference]
    reports.comparison_text(inputs.references.stack, sample, best)
  })
}

fn run(command: Command) {
  match command {
    :rank(references, samples, options) =>
      rank(read_inputs(references, samples, options.sample), options)
    :compare(references, samples, options) =>
      compare(read_inputs(references, samples, options.sample))
    :generate(collection, options) => generate(collection, options)
  }
}

// Prints the message on standard error, with any control characters escaped, and returns the code.
fn report_error(exit_code: u8, message: Str) -> u8 {
  io.report(exit_code, "sand: {system.unquoted_line(message)}")
}

fn main() -> u8 {
  command = cli.read<Command>("sand") catch e { return cli.report(e) }
  run(command) catch failure {
    return match failure {
      :bad_data(message) => report_error(1, message)
      :read_failed(message) => report_error(2, message)
      :write_failed(message) => report_error(3, message)
    }
  }

  0
}

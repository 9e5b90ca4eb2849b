// The command line. The comments on its types and their fields are what `--help` prints.
import cli
import system
import ./made_up { Collection }
import ./ranking { Count }
import ./reports { Format }

// Finds the beaches and riverbeds whose grain sizes are most like a sieved sample's.
pub type Command =
  // list each sample's closest references
  | rank(references: cli.File, samples: cli.File, RankOptions)
  // show where each sample differs from its best match
  | compare(references: cli.File, samples: cli.File, CompareOptions)
  // print a made-up file. COLLECTION is references or samples
  | generate(collection: Collection, GenerateOptions)

pub data RankOptions {
  top: Count = 5,  // how many references to list
  sample: Text?,   // only the sample with this name
  csv: Bool,       // print the matches as a CSV table, for a spreadsheet
  estimate: Bool,  // also use the samples' sieves that the references lack, by estimating
  plain: Bool,     // check one reference at a time, which is slower and gives the same answer
}

pub fn RankOptions.format(self) -> Format {
  if @csv { :csv } else { :text }
}

pub data CompareOptions {
  sample: Text?,   // only the sample with this name
  estimate: Bool,  // also use the samples' sieves that the references lack, by estimating
  plain: Bool,     // check one reference at a time, which is slower and gives the same answer
}

pub data GenerateOptions {
  count: Count?,  // how many rows, in place of 20,000 references or 300 samples
  seed: Int = 1,  // another number makes up other data
}

pub Command is cli.Cli
pub CompareOptions is cli.Cli { sample as "--sample NAME" }
pub GenerateOptions is cli.Cli { count as "--count N", seed as "--seed N" }
pub RankOptions is cli.Cli { top as "-n --top N", sample as "--sample NAME" }

// No option may be given twice.
pub fn read_command() -> Command {
  command = cli.read<Command>("sand", reject_repeats: true)

  // That lets a flag be repeated. Each has only a long name, and no value or operand can look like
  // one before a bare `--`.
  var given = Set<Text>()
  for argument in Env.args() {
    if argument == "--" { break }
    if argument.starts_with("--") and not given.add(argument) {
      fail cli.invalid("sand", "{system.unquoted_line(argument)} was given twice")
    }
  }

  command
}

// The `sand` command. It exits with 1 for a mistake in the data, with 2 for a wrong option or a
// file that can't be read, and with 3 if output was lost.
import cli
import io
import system
import unix { Stderr }
import ./inputs { Request }
import ./made_up
import ./options { Command, read_command }
import ./output
import ./pairing { Pairing }
import ./plain_run
import ./reports
import ./usual_run

fn run(command: Command) {
  // No part of a table on another stack is printed until the lines about its sieves are written.
  claim before io.with_stdout(_) {
    if command is :rank(_, _, options) and options.csv {
      any Pairing.new(references, samples, _) returned paired {
        references == samples
          or any Stderr.write(lines) returned :done { lines == reports.sieves_text(paired).bytes }
      }
    }
  }

  claim never uses Stdout except [io.with_stdout]

  match command {
    :rank(references, samples, options) => {
      request = Request(references, samples, options.sample, options.estimate)
      if options.plain {
        plain_run.rank(request, options.top, options.format())
      } else {
        usual_run.rank(request, options.top, options.format())
      }
    }
    :compare(references, samples, options) => {
      request = Request(references, samples, options.sample, options.estimate)
      if options.plain { plain_run.compare(request) } else { usual_run.compare(request) }
    }
    :generate(collection, options) => {
      count = options.count else collection.usual_count
      output.print(add => made_up.write(collection, count, options.seed, add))
    }
  }
}

// Prints the message on standard error, with any control characters escaped, and returns the code.
fn report_error(exit_code: u8, message: Str) -> u8 {
  io.report(exit_code, "sand: {system.unquoted_line(message)}")
}

fn main() -> u8 {
  command = read_command() catch e { return cli.report(e) }
  run(command) catch failure {
    return match failure {
      :bad_data(message) => report_error(1, message)
      :read_failed(message) => report_error(2, message)
      :write_failed(message) => report_error(3, message)
    }
  }

  0
}

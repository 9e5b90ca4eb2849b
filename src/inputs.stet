// What the usual run and the plain one both do with their files, and the words for refusing those.
import cli
import io
import ./failures { Failure }
import ./pairing { Pairing }
import ./sheets { Sheet }
import ./sieves { Stack }

// The files to match. `only` is the name of the samples to keep, if not all are wanted.
pub data Request { references: cli.File, samples: cli.File, only: Text?, may_estimate: Bool }

pub fn Request.new(
  references: cli.File,
  samples: cli.File,
  only: Text?,
  may_estimate: Bool,
) -> Request {
  Request { references, samples, only, may_estimate }
}

// Both files, on the sieves that are used. There's at least one row in each.
pub data Inputs<T> { references: T, samples: T, paired: Pairing }

pub fn read_bytes(file: cli.File) -> List<u8> {
  io.read(file.path()) catch e { fail Failure.read_failed("{e.unquoted()}") }
}

pub fn parse(file: cli.File, bytes: [u8]) -> Sheet {
  sheets.parse(bytes) catch e { fail Failure.bad_data("{file.text()}: {e}") }
}

pub fn check_has_rows(file: cli.File, rows: Size) {
  if rows == 0 {
    fail Failure.bad_data("{file.text()}: there are no rows below the header")
  }
}

pub fn Request.pair(self, references: Stack, samples: Stack) -> Pairing {
  Pairing(references, samples, @may_estimate) catch e {
    labels = references.sieves.map(sieve => sieve.label()).join(", ")
    is_curable = e.count_with_estimates >= pairing.fewest_sieves
    advice = if is_curable { ". With --estimate there would be enough" } else { "" }
    fail Failure.bad_data(
      "{@samples.text()}: a match needs {pairing.fewest_sieves} sieves, and this file has "
        + "{e.count} that can be used. The references' sieves are {labels}{advice}"
    )
  }
}

pub fn check_name_was_found(file: cli.File, name: Str, rows: Size) {
  if rows == 0 {
    fail Failure.bad_data("{file.text()}: no sample is named \"{name}\"")
  }
}

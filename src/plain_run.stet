// `rank` and `compare` with `--plain`. The usual run is tested against these, so they must share no
// packing, searching or quick report with it.
import cli
import ./inputs { Inputs, Request }
import ./output
import ./ranking { Count }
import ./reports { Format }
import ./sheets { Sheet }

pub fn rank(request: Request, top: Count, format: Format) {
  Inputs { references, samples, paired } = read_inputs(request)
  rankings = ranking.rank_all(references.curves(), samples.curves(), top)
  output.begin(format, paired).print_each(rankings.size, i => {
    reports.ranking_text(format, samples.specimens[i], rankings[i], at => references.specimens[at])
  })
}

pub fn compare(request: Request) {
  Inputs { references, samples, paired } = read_inputs(request)
  rankings = ranking.rank_all(references.curves(), samples.curves(), 1)
  estimated = paired.estimated()
  output.begin(:text, paired).print_each(rankings.size, i => {
    best = references.specimens[rankings[i][0].reference]
    reports.comparison_text(references.stack, estimated, samples.specimens[i], best)
  })
}

fn read_inputs(request: Request) -> Inputs<Sheet> {
  references = read_sheet(request.references)
  var samples = read_sheet(request.samples)
  paired = request.pair(references.stack, samples.stack)
  if request.only is some(name) {
    samples.specimens.retain(specimen => specimen.name == name)
    inputs.check_name_was_found(request.samples, name, samples.specimens.size)
  }

  Inputs {
    references: paired.for_references().sheet(references),
    samples: paired.for_samples().sheet(samples),
    paired,
  }
}

fn read_sheet(file: cli.File) -> Sheet {
  sheet = inputs.parse(file, inputs.read_bytes(file))
  inputs.check_has_rows(file, sheet.specimens.size)
  sheet
}

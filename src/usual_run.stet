// `rank` and `compare` the quick way, which gives the same answers as `plain_run`.
import cli
import cores
import io
import ./inputs { Inputs, Request }
import ./loading { Plan }
import ./output
import ./packed { PackedSheet }
import ./pairing { Pairing }
import ./quick_reports { Chart, Figures }
import ./ranking { Count }
import ./reports { Format }
import ./search { Library }

pub fn rank(request: Request, top: Count, format: Format) {
  Inputs { references, samples: class, paired } = read_inputs(request)
  library = library_of(references, class, top, paired)
  rankings = library.rank_all(class, top)
  samples = class.addresses()
  frame = output.begin(format, paired)
  frame.print_in_batches(samples.size, rankings.length + 2, (), (edit text, i, edit _) => {
    rankings.prefetch(i, library.sheet)
    sample = class.record(samples[i])
    quick_reports.add_ranking(edit text, format, sample, rankings.of(i), library.sheet)
  })
}

pub fn compare(request: Request) {
  Inputs { references, samples: class, paired } = read_inputs(request)
  library = library_of(references, class, 1, paired)
  rankings = library.rank_all(class, 1)
  samples = class.addresses()
  chart = Chart(class.stack, paired.estimated())
  frame = output.begin(:text, paired)
  lines = class.stack.sieves.size + 6
  frame.print_in_batches(samples.size, lines, Figures(chart), (edit text, i, edit figures) => {
    rankings.prefetch(i, library.sheet)
    best = rankings.of(i)[0]
    (sample, reference) = (class.record(samples[i]), library.sheet.record(best.reference))
    chart.add_comparison(edit text, sample, reference, best.distance, edit figures)
  })
}

// It's ready to give each of the class `count` matches.
fn library_of(
  take references: PackedSheet,
  class: PackedSheet,
  count: Count,
  paired: Pairing,
) -> Library {
  depth = search.best_depth(references.count())
  var library = Library(references, depth)

  // Estimated curves are often hard to tell apart by their outlines, and are slow to measure.
  if paired.estimated().has(true) { library.prepare_for(class, count) }
  library
}

fn read_inputs(request: Request) -> Inputs<PackedSheet> {
  // They save a large run about 6% of its time, and a small one doesn't get any.
  cores.use_huge_pages()
  references = read_sheet(request.references)
  var samples = read_sheet(request.samples)
  paired = request.pair(references.stack, samples.stack)
  if request.only is some(name) {
    samples.keep_named(name)
    inputs.check_name_was_found(request.samples, name, samples.count())
  }

  Inputs {
    references: references.restacked(paired.for_references()),
    samples: samples.restacked(paired.for_samples()),
    paired,
  }
}

fn read_sheet(file: cli.File) -> PackedSheet {
  sheet = load_in_pieces(file.path()) else load_whole(file)
  inputs.check_has_rows(file, sheet.count())
  sheet
}

// Reads a regular file a piece at a time. If anything is amiss it returns none, and leaves the
// answer or the message to `load_whole`.
fn load_in_pieces(path: Path) -> PackedSheet? {
  {
    // Opening a named pipe just to look at it could cost us what its writer sends.
    if (try io.stat(path)).kind is not :file { return none }
    file = io.open(path)
    file.fail_if_changed(() => {
      size = file.size()
      some(loading.load(:file(file), size, Plan.for_size(size)))
    })
  } catch _ {
    none
  }
}

fn load_whole(file: cli.File) -> PackedSheet {
  bytes = inputs.read_bytes(file)
  quick = some(loading.load(:bytes(bytes), bytes.size, Plan.for_size(bytes.size))) catch _ { none }
  quick else PackedSheet(inputs.parse(file, bytes))
}

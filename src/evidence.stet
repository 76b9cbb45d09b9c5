// Tries conventions on a file, and tests each reading against what's known. Its claims hold it to
// the rules in check_rules.stet.
import ./check_rules { fails_alone, is_excused }
import ./convention { Convention }
import ./drill_file { DrillFile, Remark }
import ./facts { Board, Facts, tolerance }
import ./layout { Drill, Layout }
import ./length { Length, Millimetres }
import ./mounting { Shift }
import ./spacing { Spacing }

part evidence_proofs

// The tests that a guess has to pass, and what it means to fail each.
pub table Check | failure: Str {
  zeros         | "the file has zeros that this convention would omit"
  drills        | "a drill is under 0.1 mm or over 10 mm"
  board         | "the holes don't fit on the board"
  mounts        | "the mounting holes aren't there"
  spread        | "the holes span under a quarter of the board each way"
  spacing       | "another reading has far more holes at a common pitch"
}

const smallest_drill: Length = 0.1
const largest_drill: Length = 10

// Fewer holes than this say nothing about the board's size by being close together.
const fewest_holes_for_spread = 4

pub data Range { low: Length, high: Length }

pub fn Range.span(self) -> Millimetres { @high - @low }

pub data Measures {
  drills: Range,  // of the tools that are used
  x: Range,       // of the holes and the slots
  y: Range,
  has_odd_drill: Bool,
  holes: Size,
  mounts: Shift?,
  spacing: Spacing,
}

// One convention's reading of the file.
pub data Trial {
  convention: Convention,
  layout: Frozen<Layout>,
  measures: Measures,
  failed: List<Check>,
  fits: Bool,  // It failed no check that's about a guess.
}

pub data Evidence { trials: List<Trial> = [], unreadable: List<(Convention, Remark)> = [] }

pub spec fn has_trial(trials: [Trial], convention: Convention, reading: Layout) -> Bool {
  any trial in trials { trial.convention == convention and trial.layout == reading }
}

pub fn gather(file: DrillFile, conventions: [Convention], facts: Facts) -> Evidence {
  require file.has_work()
  claim every trial in result.trials {
    conventions.has(trial.convention) and layout.is_reading_of(trial.layout, file, trial.convention)
  }

  // Each convention that can read the file gets a trial.
  claim result.trials.size + result.unreadable.size == conventions.size
  claim every convention in conventions {
    every reading: Layout {
      if layout.is_reading_of(reading, file, convention) {
        has_trial(result.trials, convention, reading)
      }
    }
  }

  claim check_rules.are_judged_rightly(result.trials, file, facts)

  var evidence = Evidence {}
  for convention in conventions {
    // Spacing has to wait until all the readings are there to compare.
    invariant every trial in evidence.trials { is_judged_alone(trial, file, facts) }

    placed = layout.place(file, convention) catch remark {
      evidence.unreadable.push((convention, remark))
      continue
    }

    evidence.trials.push(judge_alone(convention, placed, file, facts))
  }

  spec alone = evidence.trials
  compare_spacings(edit evidence.trials, file, facts)
  proof spacing_completes_judging(alone, evidence.trials, file, facts)
  evidence
}

fn judge_alone(
  convention: Convention,
  take placed: Layout,
  file: DrillFile,
  facts: Facts,
) -> Trial {
  claim result.convention == convention, result.layout == old placed
  claim is_judged_alone(result, file, facts)

  measures = measure(placed, facts)
  failed = failed_checks(file, convention, measures, facts)
  excused = settled_by_declaration(file)
  fits = failed.all(check => excused.has(check))
  Trial { convention, layout: Frozen.of(placed), measures, failed, fits }
}

// These checks would only test what the file declares, so they can't count against a guess.
fn settled_by_declaration(file: DrillFile) -> List<Check> {
  claim every check: Check { result.has(check) == is_excused(check, file) }

  var checks = List<Check>()
  if file.declared.omission() is not none { checks.push(:zeros) }
  if file.declared.unit is not none and not file.has_bare_sizes() { checks.push(:drills) }
  checks
}

fn measure(placed: Layout, facts: Facts) -> Measures {
  claim result.describe(placed, facts)

  holes = placed.sites.filter_map(site => if site.role == :hole { site.at } else { none })
  pitches = if facts.pitches.is_empty() {
    spacing.common_pitches
  } else {
    facts.pitches.map(pitch => pitch.gap)
  }

  drills = used_drills(placed)
  Measures {
    drills: range_of(drills.map(drill => drill.diameter)),
    x: range_of(placed.sites.map(site => site.at.x)),
    y: range_of(placed.sites.map(site => site.at.y)),
    has_odd_drill: drills.any(is_odd),
    holes: holes.size,
    mounts: mounting.find(facts.mounts, holes),
    spacing: spacing.measure(holes, pitches),
  }
}

fn used_drills(placed: Layout) -> List<Drill> {
  claim result.any(is_odd) == check_rules.has_odd_drill(placed)

  counts = placed.count_by_tool()
  placed.drills.filter(drill => counts.has(drill.tool))
}

// A size that the user gave is the same in every reading, so it counts against none.
fn is_odd(drill: Drill) -> Bool {
  not drill.is_given and (drill.diameter < smallest_drill or drill.diameter > largest_drill)
}

fn range_of(lengths: [Length]) -> Range {
  (some(low), some(high)) =
    (lengths.min(), lengths.max()) else panic("there's a site, and it has a tool")
  Range { low, high }
}

// This covers every check but spacing, which depends on the other readings.
fn failed_checks(
  file: DrillFile,
  convention: Convention,
  measures: Measures,
  facts: Facts,
) -> List<Check> {
  claim every reading: Layout {
    every check: Check {
      if measures.describe(reading, facts) {
        result.has(check) == fails_alone(check, convention, reading, file, facts)
      }
    }
  }

  var failed = List<Check>()
  if has_zeros_to_omit(file, convention) { failed.push(:zeros) }
  if measures.has_odd_drill { failed.push(:drills) }
  if facts.board is some(board) and not fits_on(board, measures) { failed.push(:board) }
  if measures.mounts is none { failed.push(:mounts) }

  // Mounting holes fix the scale, so with them it doesn't matter how much of the board is empty.
  tests_spread = facts.mounts.is_empty() and measures.holes >= fewest_holes_for_spread
  if tests_spread and facts.board is some(board) and is_huddled_on(board, measures) {
    failed.push(:spread)
  }

  failed
}

// A file may pad every coordinate to the full width. If it doesn't, then it omits zeros, and no
// coordinate should still have one at that end. Tool sizes are often padded in their own way.
fn has_zeros_to_omit(file: DrillFile, convention: Convention) -> Bool {
  claim result == check_rules.has_stray_zeros(file, convention)

  format = convention.format else return false
  coordinates = file.coordinates()
  is_padded =
    coordinates.all(number => number is not :bare(_, width) or width == format.digits.width())
  not is_padded
    and coordinates.any(
      number => number is :bare(value, width) and match format.omitted {
        :leading => value.abs() < Int(10).pow(width - 1)
        :trailing => value % 10 == 0
        :neither => false
      }
    )
}

// The board may lie either way round.
fn fits_on(board: Board, measures: Measures) -> Bool {
  (long, short) = long_and_short(measures.x.span(), measures.y.span())
  (board_long, board_short) = long_and_short(board.width, board.height)
  long <= board_long + tolerance and short <= board_short + tolerance
}

// A reading that's ten times too small always fits on the board, but only in a corner of it.
fn is_huddled_on(board: Board, measures: Measures) -> Bool {
  (long, short) = long_and_short(measures.x.span(), measures.y.span())
  (board_long, board_short) = long_and_short(board.width, board.height)
  long * 4 < board_long and short * 4 < board_short
}

// It makes no difference which of the board's sides is given first.
pub proof fn board_may_be_turned(board: Board, measures: Measures) {
  spec turned = Board { width: board.height, height: board.width }
  claim fits_on(turned, measures) == fits_on(board, measures)
  claim is_huddled_on(turned, measures) == is_huddled_on(board, measures)
}

fn long_and_short(a: Millimetres, b: Millimetres) -> (Millimetres, Millimetres) {
  (max(a, b), min(a, b))
}

// The right reading can fail these: a board may have just one connector, and bare tool sizes may be
// written in their own way.
fn inconclusive_checks(file: DrillFile) -> List<Check> {
  if file.has_bare_sizes() { [:spread, :drills] } else { [:spread] }
}

// A reading that failed only `overlooked` checks can't choose among those that fit. But if it beats
// them all, the evidence disagrees with itself, so nothing fits and the user decides.
fn is_contender(trial: Trial, alone: [Trial], file: DrillFile) -> Bool {
  claim every facts: Facts {
    if is_judged_alone(trial, file, facts)
        and every other in alone { is_judged_alone(other, file, facts) } {
      result == check_rules.is_contender(trial, alone, file, facts)
    }
  }

  if trial.fits { return true }
  overlooked = settled_by_declaration(file) + inconclusive_checks(file)
  trial.failed.all(check => overlooked.has(check))
    and alone.all(other => not other.fits or trial.measures.spacing.beats(other.measures.spacing))
}

// A wrong reading can match the mounting holes by chance, and have the better spacing too. So with
// any of those, spacing doesn't choose between two readings that fit.
fn are_tied_by_mounts(one: Trial, other: Trial, facts: Facts) -> Bool {
  one.fits and other.fits and not facts.mounts.is_empty()
}

// A reading fails the spacing check if a contender beats it.
fn compare_spacings(edit trials: List<Trial>, file: DrillFile, facts: Facts) {
  proved require every trial in trials { is_judged_alone(trial, file, facts) }
  claim are_compared(old trials, trials, file, facts)

  contenders = trials.filter(trial => is_contender(trial, trials, file))
  for edit trial in trials {
    fails_spacing = contenders.any(
      other => other.measures.spacing.beats(trial.measures.spacing)
        and not are_tied_by_mounts(other, trial, facts)
    )
    if fails_spacing {
      trial.failed.push(:spacing)
      trial.fits = false
    }
  }
}

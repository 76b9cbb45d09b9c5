// Decides which reading of a file to convert, if any.
import ./candidates
import ./check_rules { are_judged_rightly, has_doubtful_size, is_ruled_out }
import ./convention { Convention, Format }
import ./drill_file { DrillFile, Remark }
import ./evidence { Evidence, Trial }
import ./facts { Facts }
import ./layout { Layout }

pub type Basis = declared | chosen | inferred

pub type Verdict =
  | convert(trial: Trial, basis: Basis)
  | tie(List<Trial>)  // one for each way of placing the holes that fits
  | no_fit

pub data Findings { evidence: Evidence, verdict: Verdict }

pub type Refusal =
  | no_holes
  | contradicts_file(Convention)
  | unreadable(Remark)
  | doubtful_size(Remark)

// Says that there's a trial of each reading that the file's declarations leave open.
pub spec fn covers_every_rival(trials: [Trial], file: DrillFile) -> Bool {
  opaque
  every rival: Convention {
    every reading: Layout {
      if candidates.is_open(file, rival) and layout.is_reading_of(reading, file, rival) {
        evidence.has_trial(trials, candidates.stand_in(file, rival), reading)
      }
    }
  }
}

pub spec fn has_no_rival(winner: Layout, trials: [Trial], file: DrillFile, facts: Facts) -> Bool {
  opaque
  every rival: Convention {
    every reading: Layout {
      if candidates.is_open(file, rival) and layout.is_reading_of(reading, file, rival) {
        reading == winner or is_ruled_out(rival, reading, trials, file, facts)
      }
    }
  }
}

// Says that any other reading fails a check by itself, whatever its spacing.
pub spec fn stands_alone(winner: Layout, file: DrillFile, facts: Facts) -> Bool {
  opaque
  every rival: Convention {
    every reading: Layout {
      if candidates.is_open(file, rival) and layout.is_reading_of(reading, file, rival) {
        reading == winner or check_rules.is_ruled_out_alone(rival, reading, file, facts)
      }
    }
  }
}

pub spec fn follows_from(verdict: Verdict, trials: [Trial]) -> Bool {
  match verdict {
    :convert(winner, _) => winner.fits and trials.has(winner) and every trial in trials {
      if trial.fits { trial.layout == winner.layout }
    }
    :tie(tied) => tied.size >= 2
      and (every j in 0..tied.size {
        every i in 0..j { tied[i].layout != tied[j].layout }
      })
      and every trial in tied { trial.fits and trials.has(trial) }
    :no_fit => every trial in trials { not trial.fits }
  }
}

pub spec fn is_eligible(convention: Convention, file: DrillFile, choice: Convention?) -> Bool {
  chosen = choice else return candidates.is_open(file, convention)
  convention == chosen and file.declared.allows(chosen)
}

// `choice` is the convention that the user chose, if any.
pub fn investigate(file: DrillFile, facts: Facts, choice: Convention?) -> Findings {
  // What's converted agrees with the file's declarations, and has all of its holes.
  claim if succeeds and result.verdict is :convert(trial, _) {
    file.declared.allows(trial.convention)
      and layout.is_reading_of(trial.layout, file, trial.convention)
  }

  // If the file says that it keeps its zeros, none is added to any of its numbers.
  claim if succeeds and file.declared.keeps_zeros and result.verdict is :convert(trial, _) {
    trial.convention.format is not some(format)
      or file.has_only_width(format.digits.whole + format.digits.decimals)
  }

  // No drill is sized by a convention that its own digits speak against.
  claim if succeeds and result.verdict is :convert(trial, _) {
    not has_doubtful_size(file, trial.convention)
  }

  // No evidence can turn a full declaration or a choice into a doubt.
  claim if succeeds and (file.declared.is_complete() or choice is not none) {
    result.verdict is :convert(trial, _) and (choice else trial.convention) == trial.convention
  }

  // A guess is never passed off as a choice or a declaration, which needn't pass the checks.
  claim if succeeds {
    (result.verdict is :convert(_, :chosen)) == (choice is not none)
      and (result.verdict is :convert(_, :declared))
        == (choice is none and candidates.leaves_nothing_to_guess(file))
  }

  // Every open reading is tried, and fits just if it passes the checks.
  claim if succeeds { covers_every_rival(result.evidence.trials, file) }
  claim if succeeds { are_judged_rightly(result.evidence.trials, file, facts) }

  // Unless the user chose, no reading that fits differs from the one that's converted.
  claim if succeeds and choice is none and result.verdict is :convert(trial, _) {
    every other in result.evidence.trials {
      if other.fits { other.layout == trial.layout }
    }
  }

  // So a tie never becomes a guess. Any other way of placing the holes fails a check by itself, or
  // has far worse spacing than the very reading that's converted.
  claim if succeeds and choice is none and result.verdict is :convert(trial, _) {
    has_no_rival(trial.layout, result.evidence.trials, file, facts)
  }

  // With a mounting hole, nothing is converted if two readings pass every check but spacing.
  claim if succeeds and choice is none and result.verdict is :convert(trial, _) {
    facts.mounts.is_empty() or stands_alone(trial.layout, file, facts)
  }

  // Nor is a file left undecided without cause, or a guess made that doesn't fit.
  claim if succeeds and result.verdict is :convert(_, :inferred) | :tie(_) | :no_fit {
    follows_from(result.verdict, result.evidence.trials)
  }

  // A file with holes or slots isn't refused if the chosen convention can read it, or else any open
  // one. The one exception is a doubtful size in the very reading that would have been converted.
  claim every convention: Convention {
    every reading: Layout {
      if (any hit in file.hits { hit.work is not none })
          and is_eligible(convention, file, choice)
          and layout.is_reading_of(reading, file, convention) {
        succeeds
          or last decide returned :convert(trial, _) and has_doubtful_size(file, trial.convention)
      }
    }
  }

  if not file.has_work() { fail Refusal.no_holes }
  if choice is some(chosen) and not file.declared.allows(chosen) {
    fail Refusal.contradicts_file(chosen)
  }

  (conventions, gathered) = try_all(file, facts, choice)
  verdict = decide(gathered, conventions, choice)
  if verdict is :convert(trial, _) { check_sizes(file, trial.convention) }
  proof if choice is none and verdict is :convert(trial, _) {
    rivals_are_ruled_out(trial.layout, gathered.trials, file, facts)
  }

  Findings { evidence: gathered, verdict }
}

proof fn rivals_are_ruled_out(winner: Layout, trials: [Trial], file: DrillFile, facts: Facts) {
  require covers_every_rival(trials, file), are_judged_rightly(trials, file, facts)
  require every trial in trials {
    if trial.fits { trial.layout == winner }
  }

  require (any trial in trials { trial.fits }) or every trial in trials { trial.layout == winner }
  claim has_no_rival(winner, trials, file, facts)
  claim facts.mounts.is_empty() or stands_alone(winner, file, facts)

  if trials.any(trial => trial.fits) { check_rules.every_contender_passes(trials, file, facts) }
  prove every own in trials {
    if own.layout != winner and not facts.mounts.is_empty() {
      not check_rules.passes_alone(own, file, facts)
    }
  }

  prove every own in trials {
    if own.layout != winner and check_rules.fails_spacing(own, trials, file, facts) {
      check_rules.one_that_fits_beats(own.measures.spacing, trials)
    }
  } by {
    check_rules.best_contender_fits(own, trials, file, facts)
  }
}

fn try_all(file: DrillFile, facts: Facts, choice: Convention?) -> (List<Convention>, Evidence) {
  require file.has_work()
  claim covers_every_rival(result.1.trials, file), are_judged_rightly(result.1.trials, file, facts)

  var conventions = candidates.for_file(file)
  if choice is some(chosen) { conventions.push_unique(chosen) }
  gathered = evidence.gather(file, conventions, facts)
  prove every rival: Convention {
    every reading: Layout {
      if candidates.is_open(file, rival) and layout.is_reading_of(reading, file, rival) {
        evidence.has_trial(gathered.trials, candidates.stand_in(file, rival), reading)
      }
    }
  } by {
    candidates.stand_in_reads_alike(file, rival, reading)
  }

  (conventions, gathered)
}

fn decide(gathered: Evidence, conventions: [Convention], choice: Convention?) -> Verdict {
  if choice is some(chosen) { return :convert(trial_of(gathered, chosen), :chosen) }
  if conventions is [only] { return :convert(trial_of(gathered, only), :declared) }
  infer(gathered.trials)
}

// Under inch-2.4-omit-leading, C040 would be 4 mils, but it's as likely to be 40.
fn check_sizes(file: DrillFile, convention: Convention) {
  claim fails == has_doubtful_size(file, convention)

  some(Format { digits, omitted: :leading }) = convention.format else return
  used = Set.of(file.hits.filter_map(hit => hit.work?.tool))
  for tool in file.tools {
    if tool.is_partly_padded(digits.width()) and used.has(tool.number) {
      fail Refusal.doubtful_size(Remark {
        line: tool.line,
        message: "this size begins with a zero that {convention} omits, so give --size-decimals",
      })
    }
  }
}

fn trial_of(gathered: Evidence, convention: Convention) -> Trial {
  claim if succeeds {
    gathered.trials.has(result) and result.convention == convention
  }

  if gathered.trials.first_where(trial => trial.convention == convention) is some(trial) {
    return trial
  }

  (_, remark) = gathered.unreadable.first_where(((tried, _)) => tried == convention)
    else panic("each convention has a trial or is unreadable")
  fail Refusal.unreadable(remark)
}

fn infer(trials: [Trial]) -> Verdict {
  claim follows_from(result, trials)

  // Among conventions that place the holes alike, the one to name is the one with the best record.
  var distinct = List<Trial>()
  for trial in trials.sorted_by(each => each.failed.size) {
    if trial.fits and not distinct.any(other => other.layout == trial.layout) {
      distinct.push(trial)
    }
  }

  match distinct {
    [] => :no_fit
    [only] => :convert(only, :inferred)
    else => :tie(distinct)
  }
}

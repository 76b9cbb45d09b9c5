// Decides which reading of a file to convert, if any.
import ./candidates
import ./convention { Convention }
import ./evidence { Evidence, Trial }
import ./excellon { DrillFile, Remark }
import ./facts { Facts }
import ./layout { Layout }

pub type Basis = declared | chosen | inferred

pub type Verdict =
  | convert(trial: Trial, basis: Basis)
  | tie(List<Trial>)  // one for each way of placing the holes that fits
  | no_fit

pub data Findings { evidence: Evidence, verdict: Verdict }

pub type Refusal = no_holes | contradicts_file(Convention) | unreadable(Remark)

// Says that there's a trial of each reading that the file's declarations leave open.
pub spec fn covers_every_rival(trials: [Trial], file: DrillFile) -> Bool {
  opaque
  every rival: Convention {
    every reading: Layout {
      if candidates.is_open(file, rival) and layout.is_reading_of(reading, file, rival) {
        evidence.has_trial(trials, candidates.stand_in(file, rival), reading)
      }
    }
  }
}

// `choice` is the convention that the user chose, if any.
pub fn investigate(file: DrillFile, facts: Facts, choice: Convention?) -> Findings {
  // What's converted agrees with the file's declarations, and has all of its holes.
  claim if succeeds and result.verdict is :convert(trial, _) {
    file.declared.allows(trial.convention)
      and layout.is_reading_of(trial.layout, file, trial.convention)
  }

  // No evidence can turn a full declaration or a choice into a doubt.
  claim if succeeds and (file.declared.is_complete() or choice is not none) {
    result.verdict is :convert(trial, _) and (choice else trial.convention) == trial.convention
  }

  claim if succeeds { covers_every_rival(result.evidence.trials, file) }

  // Unless the user chose, no reading that fits differs from the one that's converted.
  claim if succeeds and choice is none and result.verdict is :convert(trial, _) {
    every other in result.evidence.trials {
      if other.fits { other.layout == trial.layout }
    }
  }

  if file.hits.is_empty() { fail Refusal.no_holes }
  if choice is some(chosen) and not file.declared.allows(chosen) {
    fail Refusal.contradicts_file(chosen)
  }

  (conventions, gathered) = try_all(file, facts, choice)
  verdict = decide(gathered, conventions, choice)
  Findings { evidence: gathered, verdict }
}

fn try_all(file: DrillFile, facts: Facts, choice: Convention?) -> (List<Convention>, Evidence) {
  require not file.hits.is_empty()
  claim covers_every_rival(result.1.trials, file)

  var conventions = candidates.for_file(file)
  if choice is some(chosen) { conventions.push_unique(chosen) }
  gathered = evidence.gather(file, conventions, facts)
  prove every rival: Convention {
    every reading: Layout {
      if candidates.is_open(file, rival) and layout.is_reading_of(reading, file, rival) {
        evidence.has_trial(gathered.trials, candidates.stand_in(file, rival), reading)
      }
    }
  } by {
    candidates.stand_in_reads_alike(file, rival, reading)
    prove conventions.has(candidates.stand_in(file, rival))
  }

  (conventions, gathered)
}

fn decide(gathered: Evidence, conventions: [Convention], choice: Convention?) -> Verdict {
  if choice is some(chosen) { return :convert(trial_of(gathered, chosen), :chosen) }
  if conventions is [only] { return :convert(trial_of(gathered, only), :declared) }
  infer(gathered.trials)
}

fn trial_of(gathered: Evidence, convention: Convention) -> Trial {
  claim if succeeds {
    gathered.trials.has(result) and result.convention == convention
  }

  if gathered.trials.first_where(trial => trial.convention == convention) is some(trial) {
    return trial
  }

  (_, remark) = gathered.unreadable.first_where(((tried, _)) => tried == convention)
    else panic("each convention has a trial or is unreadable")
  fail Refusal.unreadable(remark)
}

fn infer(trials: [Trial]) -> Verdict {
  claim match result {
    :convert(winner, _) => winner.fits and trials.has(winner) and every trial in trials {
      if trial.fits { trial.layout == winner.layout }
    }
    :tie(tied) => tied.size >= 2
      and tied[0].layout != tied[1].layout
      and every trial in tied { trial.fits and trials.has(trial) }
    :no_fit => every trial in trials { not trial.fits }
  }

  // Among conventions that place the holes alike, the one to name is the one with the best record.
  var distinct = List<Trial>()
  for trial in trials.sorted_by(each => each.failed.size) {
    if trial.fits and not distinct.any(other => other.layout == trial.layout) {
      distinct.push(trial)
    }
  }

  match distinct {
    [] => :no_fit
    [only] => :convert(only, :inferred)
    else => :tie(distinct)
  }
}

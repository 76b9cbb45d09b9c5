// Lemmas about the spacing check, which the claims of verdict.stet rest on.
part of check_rules

// A contender that fails a check would have to beat every reading that passes, and none would fit.
pub proof fn every_contender_passes(trials: [Trial], file: DrillFile, facts: Facts) {
  require are_judged_rightly(trials, file, facts), any trial in trials { trial.fits }
  claim every trial in trials {
    if is_contender(trial, trials, file, facts) { passes_alone(trial, file, facts) }
  }
}

// If anything fits, then so does the best of the readings that beat `own`.
pub proof fn best_contender_fits(own: Trial, trials: [Trial], file: DrillFile, facts: Facts) {
  require are_judged_rightly(trials, file, facts), any trial in trials { trial.fits }
  require fails_spacing(own, trials, file, facts)
  claim one_that_fits_beats(own.measures.spacing, trials)

  every_contender_passes(trials, file, facts)
  spec better = trials.filter(
    trial => passes_alone(trial, file, facts)
      and beats(trial.measures.spacing, own.measures.spacing)
  )
  if better.max_by(trial => trial.measures.spacing.matches) is some(best) {
    prove trials.has(best), passes_alone(best, file, facts)
    prove not fails_spacing(best, trials, file, facts)
    prove best.fits
  }
}

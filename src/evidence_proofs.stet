// The steps that tie the code in evidence.stet to the rules in check_rules.stet.
part of evidence

spec fn is_judged_alone(trial: Trial, file: DrillFile, facts: Facts) -> Bool {
  (every check: Check {
    trial.failed.has(check) == fails_alone(check, trial.convention, trial.layout, file, facts)
  }) and trial.fits == every check in trial.failed { is_excused(check, file) }
}

spec fn Measures.describe(self, reading: Layout, facts: Facts) -> Bool {
  sites = reading.sites
  (every site in sites {
    @x.low <= site.at.x <= @x.high and @y.low <= site.at.y <= @y.high
  })
    and (any site in sites { site.at.x == @x.low })
    and (any site in sites { site.at.x == @x.high })
    and (any site in sites { site.at.y == @y.low })
    and (any site in sites { site.at.y == @y.high })
    and @has_odd_drill == check_rules.has_odd_drill(reading)
    and (@mounts is not none) == mounting.are_among(facts.mounts, check_rules.holes_of(reading))
    and @holes == check_rules.holes_of(reading).size
}

spec fn are_compared(alone: [Trial], compared: [Trial], file: DrillFile, facts: Facts) -> Bool {
  compared.size == alone.size and every i in 0..alone.size {
    is_compared(alone[i], compared[i], check_rules.fails_spacing(alone[i], alone, file, facts))
  }
}

spec fn is_compared(alone: Trial, compared: Trial, has_lost: Bool) -> Bool {
  compared.convention == alone.convention
    and compared.layout == alone.layout
    and compared.measures == alone.measures
    and compared.failed == (if has_lost { alone.failed + [:spacing] } else { alone.failed })
    and compared.fits == (alone.fits and not has_lost)
}

proof fn spacing_completes_judging(
  alone: [Trial],
  compared: [Trial],
  file: DrillFile,
  facts: Facts,
) {
  require are_compared(alone, compared, file, facts),
    every trial in alone { is_judged_alone(trial, file, facts) }
  claim check_rules.are_judged_rightly(compared, file, facts)

  prove every i in 0..alone.size {
    check_rules.is_contender(compared[i], compared, file, facts)
      == check_rules.is_contender(alone[i], alone, file, facts)
  }
}

// For claims only: the checks as README.md and NOTES.md word them. They speak of the sites
// themselves, and give their own limits, so that they share no slip with evidence.stet. Where
// the code has a function of the same name, `check_rules.beats` is the rule and `beats` the code.
import ./convention { Convention, Number, Omitted }
import ./drill_file { DrillFile, has_point_or_width }
import ./evidence { Check, Trial }
import ./facts { Facts }
import ./layout { Layout, Point, Site }
import ./length { Millimetres }
import ./mounting
import ./spacing { Spacing }

part check_rules_proofs

// Says that each trial lists just the checks that it fails, and fits just if they're all excused.
pub spec fn are_judged_rightly(trials: [Trial], file: DrillFile, facts: Facts) -> Bool {
  opaque
  every trial in trials {
    (every check: Check {
      trial.failed.has(check)
        == if check == :spacing {
          fails_spacing(trial, trials, file, facts)
        } else {
          fails_alone(check, trial.convention, trial.layout, file, facts)
        }
    }) and trial.fits == every check in trial.failed { is_excused(check, file) }
  }
}

// Says that a reading fails a check that isn't excused, or that one that fits is clearly better.
pub spec fn is_ruled_out(
  convention: Convention,
  reading: Layout,
  trials: [Trial],
  file: DrillFile,
  facts: Facts,
) -> Bool {
  is_ruled_out_alone(convention, reading, file, facts) or any own in trials {
    own.layout == reading and one_that_fits_beats(own.measures.spacing, trials)
  }
}

pub spec fn is_ruled_out_alone(
  convention: Convention,
  reading: Layout,
  file: DrillFile,
  facts: Facts,
) -> Bool {
  any check: Check {
    fails_alone(check, convention, reading, file, facts) and not is_excused(check, file)
  }
}

// Says that a reading fails a check, whatever the other readings are.
pub spec fn fails_alone(
  check: Check,
  convention: Convention,
  reading: Layout,
  file: DrillFile,
  facts: Facts,
) -> Bool {
  opaque
  sites = reading.sites
  match check {
    :zeros => has_stray_zeros(file, convention)
    :drills => has_odd_drill(reading)
    :board => facts.board is some(board)
      and not lie_within(sites, board.width + 0.1, board.height + 0.1)
      and not lie_within(sites, board.height + 0.1, board.width + 0.1)
    :mounts => not mounting.are_among(facts.mounts, holes_of(reading))
    :spread => facts.mounts.size == 0
      and holes_of(reading).size >= 4
      and facts.board is some(board)
      and (huddle(sites, board.width, board.height) or huddle(sites, board.height, board.width))
    :spacing => false
  }
}

pub spec fn holes_of(reading: Layout) -> List<Point> {
  reading.sites.filter(site => site.role == :hole).map(site => site.at)
}

pub spec fn has_stray_zeros(file: DrillFile, convention: Convention) -> Bool {
  format = convention.format else return false
  full = format.digits.whole + format.digits.decimals
  is_padded = every hit in file.hits {
    has_point_or_width(hit.x.number(), full) and has_point_or_width(hit.y.number(), full)
  }

  not is_padded and any hit in file.hits {
    has_zero(hit.x.number(), format.omitted) or has_zero(hit.y.number(), format.omitted)
  }
}

pub spec fn has_zero(number: Number?, end: Omitted) -> Bool {
  some(:bare(value, width)) = number else return false
  end == :leading and max(value, -value) < Int(10).power(width - 1)
    or end == :trailing and value % 10 == 0
}

// Says that a used tool's size lacks some of its digits, and yet has a leading zero that the
// convention omits.
pub spec fn has_doubtful_size(file: DrillFile, convention: Convention) -> Bool {
  opaque
  format = convention.format else return false
  full = format.digits.whole + format.digits.decimals
  format.omitted == :leading and any tool in file.tools {
    (has_zero(tool.size, :leading) and tool.size is :bare(_, width) and width < full
        or tool.size is :zero(count) and 0 < count < full)
      and any hit in file.hits { hit.work?.tool == tool.number }
  }
}

pub spec fn has_odd_drill(reading: Layout) -> Bool {
  any drill in reading.drills {
    not drill.is_given
      and not (0.1 <= drill.diameter <= 10)
      and any site in reading.sites { site.tool == drill.tool }
  }
}

pub spec fn lie_within(sites: [Site], width: Millimetres, height: Millimetres) -> Bool {
  every a in sites {
    every b in sites { a.at.x - b.at.x <= width and a.at.y - b.at.y <= height }
  }
}

pub spec fn huddle(sites: [Site], width: Millimetres, height: Millimetres) -> Bool {
  every a in sites {
    every b in sites {
      (a.at.x - b.at.x) * 4 < width and (a.at.y - b.at.y) * 4 < height
    }
  }
}

// A check can't rule a reading out if it only tests what the file declares.
pub spec fn is_excused(check: Check, file: DrillFile) -> Bool {
  check == :zeros and file.declared.omission() is not none
    or check == :drills and file.declared.unit is not none and has_exact_sizes(file)
}

// Even the right reading may fail such a check.
pub spec fn is_overlooked(check: Check, file: DrillFile) -> Bool {
  is_excused(check, file) or check == :spread or check == :drills and not has_exact_sizes(file)
}

spec fn has_exact_sizes(file: DrillFile) -> Bool {
  every tool in file.tools { tool.size is :explicit(_, _) | :zero(_) }
}

pub spec fn passes_alone(trial: Trial, file: DrillFile, facts: Facts) -> Bool {
  every check: Check {
    if fails_alone(check, trial.convention, trial.layout, file, facts) { is_excused(check, file) }
  }
}

pub spec fn is_plausible(
  convention: Convention,
  reading: Layout,
  file: DrillFile,
  facts: Facts,
) -> Bool {
  every check: Check {
    if fails_alone(check, convention, reading, file, facts) { is_overlooked(check, file) }
  }
}

// The spacing check: a reading fails it if a contender beats it, unless mounting holes tie the two.
pub spec fn fails_spacing(own: Trial, trials: [Trial], file: DrillFile, facts: Facts) -> Bool {
  any other in trials {
    beats(other.measures.spacing, own.measures.spacing)
      and is_contender(other, trials, file, facts)
      and not are_tied_by_mounts(other, own, file, facts)
  }
}

// Says that one reading has far more gaps at a common pitch than another has.
pub spec fn beats(one: Spacing, other: Spacing) -> Bool {
  one.matches >= 3 and one.matches * 10 >= one.gaps and one.matches > 2 * other.matches
}

pub spec fn are_tied_by_mounts(one: Trial, other: Trial, file: DrillFile, facts: Facts) -> Bool {
  facts.mounts.size > 0 and passes_alone(one, file, facts) and passes_alone(other, file, facts)
}

// Says that a reading passes the other checks, or else is plausible and beats each one that does.
pub spec fn is_contender(trial: Trial, trials: [Trial], file: DrillFile, facts: Facts) -> Bool {
  if passes_alone(trial, file, facts) { return true }
  is_plausible(trial.convention, trial.layout, file, facts) and every other in trials {
    if passes_alone(other, file, facts) { beats(trial.measures.spacing, other.measures.spacing) }
  }
}

pub spec fn one_that_fits_beats(own: Spacing, trials: [Trial]) -> Bool {
  any trial in trials { trial.fits and beats(trial.measures.spacing, own) }
}

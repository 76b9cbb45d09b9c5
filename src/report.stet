// Describes the findings for the person who ran the command.
import unicode
import ./drill_file { DrillFile }
import ./evidence { Check, Evidence, Measures, Trial }
import ./facts { Facts }
import ./layout { Count, Layout, Point }
import ./length { Length, Millimetres, exact_text }
import ./metric_file { tool_name }
import ./verdict { Basis, Findings }

pub fn write(file: DrillFile, facts: Facts, findings: Findings) -> Text {
  var sections: List<Text> = match findings.verdict {
    :convert(trial, basis) => [
      "Convention: {trial.convention} ({reason(basis)})\n",
      counts(trial.layout),
    ]
    :tie(trials) => [tie(file, trials)]
    :no_fit => [no_fit(findings.evidence)]
  }

  cautions = warnings(file, facts, findings)
  if not cautions.is_empty() {
    sections.push(cautions.map(caution => "Warning: {caution}\n").join(""))
  }

  (sections + [premises(file, facts), trials_table(facts, findings.evidence)]).join("\n")
}

table reason(basis: Basis) -> Str {
  :declared => "declared by the file"
  :chosen   => "chosen with --choose"
  :inferred => "inferred: no other way of placing the holes fits"
}

fn counts(placed: Layout) -> Text {
  by_tool = placed.count_by_tool()
  var rows: List<List<Text>> = [["tool", "diameter (mm)", "holes", "slots"]], total = Count {}
  for drill in placed.drills {
    Count { holes, slots } = (by_tool.get(drill.tool) else Count {})
    rows.push([tool_name(drill.tool), exact_text(drill.diameter), "{holes}", "{slots}"])
    total.holes += holes
    total.slots += slots
  }

  rows.push(["total", "", "{total.holes}", "{total.slots}"])
  if total.slots == 0 {
    for edit row in rows { _ = row.pop() }
  }

  unicode.format_table(rows, [:left, :left, :right, :right])
}

// Something that two readings disagree about, by its index in their layouts.
type Dispute = hole(Int) | slot(Int) | unused_drill(Int)

// Shows places that the readings disagree about, so that they can be measured on a real board.
fn tie(file: DrillFile, trials: [Trial]) -> Text {
  shown = disputes(trials)
  var rows: List<List<Text>> = [[""] + shown.flat_map(dispute => dispute.headings(file))]
  for trial in trials {
    rows.push(
      ["--choose {trial.convention}"] + shown.flat_map(dispute => dispute.cells(trial.layout))
    )
  }

  "Undecided: {trials.size} readings fit equally. Give more facts about the board, or choose one.\n\n"
    + unicode.format_table(rows, [])
}

// Returns enough disputes to tell each reading from every other.
fn disputes(trials: [Trial]) -> List<Dispute> {
  var shown = List<Dispute>()
  for index, trial in trials {
    for other in trials[..index] {
      if shown.all(dispute => dispute.cells(trial.layout) == dispute.cells(other.layout)) {
        shown.push(first_dispute(trial.layout, other.layout))
      }
    }
  }

  shown
}

fn first_dispute(one: Layout, other: Layout) -> Dispute {
  for index, site in one.sites {
    if site.role == :hole and drilled(one, index) != drilled(other, index) { return :hole(index) }
  }

  for index, site in one.sites {
    if site.role != :hole and drilled(one, index) != drilled(other, index) { return :slot(index) }
  }

  for index, drill in one.drills {
    if drill != other.drills[index] { return :unused_drill(index) }
  }

  panic("the readings in a tie all differ")
}

fn Dispute.headings(self, file: DrillFile) -> List<Text> {
  match self {
    :hole(index) => ["hole on line {line_of(file, index)} (mm)", "its drill (mm)"]
    :slot(index) => ["slot on line {line_of(file, index)} (mm)", "its drill (mm)"]
    :unused_drill(index) => ["unused {tool_name(file.tools[index].number)} (mm)"]
  }
}

fn line_of(file: DrillFile, site: Int) -> Int {
  file.hits.filter(hit => hit.work is not none)[site].line
}

fn Dispute.cells(self, placed: Layout) -> List<Text> {
  match self {
    :hole(index) | :slot(index) => {
      (at, diameter) = drilled(placed, index)
      ["X{exact_text(at.x)} Y{exact_text(at.y)}", exact_text(diameter)]
    }
    :unused_drill(index) => [exact_text(placed.drills[index].diameter)]
  }
}

// Returns a site's position and diameter.
fn drilled(placed: Layout, index: Int) -> (Point, Length) {
  site = placed.sites[index]
  drill =
    placed.drills.first_where(each => each.tool == site.tool) else panic("a site's tool has a size")
  (site.at, drill.diameter)
}

fn no_fit(gathered: Evidence) -> Text {
  var text =
    "Undecided: no convention fits. Check the facts about the board, or name one with --choose.\n"
  fewest = gathered.trials.map(trial => trial.failed.size).min() else return text
  text.add("\nThe closest:\n")
  for trial in gathered.trials {
    if trial.failed.size == fewest {
      text.add("{trial.convention}: {trial.failed.map(check => check.failure).join(", and ")}\n")
    }
  }

  text
}

fn warnings(file: DrillFile, facts: Facts, findings: Findings) -> List<Text> {
  var cautions = file.warnings.map(warning => "line {warning.line}: {warning.message}")
  if findings.verdict is :convert(trial, basis) {
    for check in trial.failed { cautions.push("as converted, {check.failure}") }
    if basis is :inferred and facts.mounts.size < 2 {
      cautions.push(
        if facts.mounts.size == 1 {
          "this guess rests on one mounting hole, so confirm it with a second"
        } else if facts.board is none {
          "this guess rests on the file alone, so confirm it with --board or --mount"
        } else {
          "this guess rests on the board's size, so confirm it with two --mount holes"
        }
      )
    }
  }

  if file.has_bare_sizes() and has_odd_drills(findings) {
    cautions.push("if the tool sizes aren't written like the coordinates, give --size-decimals")
  }

  cautions
}

// Returns whether the converted reading has odd drills, or they alone ruled a reading out.
fn has_odd_drills(findings: Findings) -> Bool {
  match findings.verdict {
    :convert(trial, _) => trial.failed.has(:drills)
    :tie(_) | :no_fit => findings.evidence.trials.any(trial => trial.failed == [:drills])
  }
}

fn premises(file: DrillFile, facts: Facts) -> Text {
  declarations = file.declarations.map(each => "{each.message} (line {each.line})")
  var rows: List<List<Text>> = [
    ["Declared:", listed(declarations, "nothing")],
    ["Board:", facts.board.map(board => "{board}") else "not given"],
    ["Mounting holes:", listed(facts.mounts.map(mount => "{mount}"), "not given")],
    ["Pitches:", listed(facts.pitches.map(pitch => "{pitch}"), "the common ones")],
  ]
  if not file.given_tools.is_empty() {
    rows.push(["Tool sizes:", file.given_tools.map(tool => "{tool}").join("; ")])
  }

  unicode.format_table(rows, [])
}

fn listed(items: [Text], if_empty: Str) -> Text {
  if items.is_empty() { if_empty } else { items.join("; ") }
}

fn trials_table(facts: Facts, gathered: Evidence) -> Text {
  var rows: List<List<Text>> = [
    ["convention", "drills (mm)", "span (mm)", "mounts", "at a pitch", "fails"],
  ]
  for trial in gathered.trials.sorted_by(each => (not each.fits, each.failed.size)) {
    measures = trial.measures
    rows.push([
      "{trial.convention}",
      "{rounded(measures.drills.low)} to {rounded(measures.drills.high)}",
      "{rounded(measures.x.span())} x {rounded(measures.y.span())}",
      mounts_cell(facts, measures),
      "{measures.spacing.matches} of {measures.spacing.gaps}",
      if trial.failed.is_empty() {
        "nothing"
      } else {
        trial.failed.map(check => check.name).join(", ")
      },
    ])
  }

  for (convention, remark) in gathered.unreadable {
    rows.push(["{convention}", "-", "-", "-", "-", "digits (line {remark.line})"])
  }

  unicode.format_table(rows, []) + legend(gathered)
}

// Explains each word that appears in the table's last column.
fn legend(gathered: Evidence) -> Text {
  var rows = List<List<Text>>()
  for check in Check.all {
    if gathered.trials.any(trial => trial.failed.has(check)) {
      rows.push(["{check.name}:", check.failure])
    }
  }

  if not gathered.unreadable.is_empty() {
    rows.push(["digits:", "a number doesn't fit this convention"])
  }

  if rows.is_empty() { "" } else { "\n" + unicode.format_table(rows, []) }
}

fn mounts_cell(facts: Facts, measures: Measures) -> Text {
  if facts.mounts.is_empty() { return "-" }
  shift = measures.mounts else return "missing"
  if shift.x == 0 and shift.y == 0 {
    "found"
  } else {
    "shifted {rounded(shift.x)},{rounded(shift.y)}"
  }
}

fn rounded(length: Millimetres) -> Text {
  (length.round(3, :half_even) else panic("a length is far below a Decimal's limit")).text()
    .without_trailing_zeros()
}

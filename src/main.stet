// drillscale: works out how an old drill file is to be read, and rewrites it in millimetres.
import cli
import io
import system
import ./convention { Convention, DigitCount }
import ./declared { Notation }
import ./drill_file { DrillFile, Hit, Remark, Role, Tool }
import ./drilling { Stroke, ToolSize }
import ./excellon
import ./facts { Board, Facts, GivenTool, Mount, Pitch }
import ./layout { Layout, Point, Site }
import ./length { Length, is_exactly }
import ./metric_file
import ./report
import ./verdict { Refusal }

part main_proofs

// The only file that's ever written holds the reading that the verdict says to convert.
claim before io.save(_, bytes, _) {
  last verdict.investigate returned findings
    and findings.verdict is :convert(trial, _)
    and last metric_file.write(layout: trial.layout) returned text
    and bytes == text.bytes
}

// That verdict is about the file that was read, and the facts and the choice that were given.
claim before verdict.investigate(file, known, choice) {
  last cli.read<Options> returned options
    and last io.read returned original
    and last excellon.read(text, given) returned parsed
    and given == options.tools
    and text.bytes == original.utf8_lossy()
    and file.is_resizing_of(parsed, options.size_decimals)
    and known == Facts { board: options.board, mounts: options.mounts, pitches: options.pitches }
    and choice == options.choose
}

// From the lines read to the lines written, no hole or slot is lost, added or given another tool.
// Each slot keeps its kind and its number of points, and no move becomes a cut.
claim before io.save(_, bytes, _) {
  last cli.read<Options> returned options
    and last io.read returned original
    and drilling.work_in(bytes, []) == drilling.work_in(original.utf8_lossy(), options.tools)
}

// Each size that's given is written exactly, and its tool has no other.
claim before io.save(_, bytes, _) {
  last cli.read<Options> returned options
    and keep_given_sizes(drilling.job_of(bytes, []).sizes, options.tools)
}

// Each hole and slot that's written has a size, and no size is made up.
claim before io.save(_, bytes, _) {
  last cli.read<Options> returned options
    and last io.read returned original
    and last verdict.investigate returned findings
    and findings.verdict is :convert(trial, _)
    and cover_work(drilling.job_of(bytes, []).sizes, drilling.work_in(bytes, []))
    and have_sources(
      drilling.job_of(bytes, []).sizes,
      original.utf8_lossy(),
      trial.convention,
      options,
    )
}

claim before io.save(path, _, _) {
  last io.read(source) returned _ and last io.is_same_file(source, path) returned false
}

claim never uses files except [files.read, io.save]

// Infers the units and omitted zeros of an Excellon drill file, and rewrites it in millimetres.
data Options {
  file: cli.File,
  out: cli.File?,  // where to write the converted file; without it, just report
  board: Board?,  // the board's size, such as 100x80mm or 4x3.2in
  mounts: List<Mount>,  // a known mounting hole, such as 5,75mm; give two or more if you can
  pitches: List<Pitch>,  // a hole spacing to expect in place of the common ones, such as 0.1in
  choose: Convention?,  // settle a tie with a convention, such as inch-2.4-omit-leading
  size_decimals: DigitCount?,  // the decimals in tool sizes that have no point, such as 3 for mils
  tools: List<GivenTool>,  // the diameter of a tool whose size is missing or 0, such as T2=0.8mm
}
  where facts.are_distinct(mounts), "two --mount holes are in the same place",
    facts.name_each_tool_once(tools), "two --tool options are for the same tool"

Options is cli.Cli {
  file as "FILE",
  out as "-o --out",
  board as "--board WxH",
  mounts as "--mount X,Y",
  pitches as "--pitch LENGTH",
  choose as "--choose CONVENTION",
  size_decimals as "--size-decimals N",
  tools as "--tool Tn=LENGTH"
}

// The ways that a run can fail. Each one holds the message for the user.
type Failure = undecided(Text) | bad_input(Text) | write_failed(Text)

fn run(options: Options) {
  claim if succeeds and options.out is not none { io.save returned _ }

  name = options.file.text()
  text = read_input(options)
  var file = excellon.read(text, options.tools) catch remark {
    fail Failure.bad_input(located(name, remark))
  }

  spec parsed = file
  if options.size_decimals is some(decimals) { file.set_size_decimals(decimals) }
  known = Facts { board: options.board, mounts: options.mounts, pitches: options.pitches }
  findings = verdict.investigate(file, known, options.choose) catch refusal {
    fail Failure.bad_input(explain(name, refusal))
  }

  if findings.verdict is :convert(trial, _) and options.out is some(out) {
    converted = metric_file.write(trial.layout)
    spec job = drilling.job_of(converted, [])
    proof work_is_read(text, options.tools, file, trial.convention, trial.layout.sites)
    proof work_is_written(job.strokes, trial.layout.sites)
    proof sizes_are_kept(job.sizes, trial.layout, file, trial.convention, options.tools)
    proof sizes_have_sources(job.sizes, trial.layout, parsed, file, text, trial.convention, options)
    io.save(out.path(), converted) catch e { fail Failure.write_failed("{e}") }
  }

  io.write_stdout(report.write(file, known, findings)) catch e {
    fail Failure.write_failed("the report is incomplete: {e}")
  }

  match findings.verdict {
    :convert(_, _) => if options.out is none {
      Log.line("drillscale: add -o FILE to write the converted file")
    }
    :tie(_) => fail Failure.undecided("several conventions fit, so nothing was converted")
    :no_fit => fail Failure.undecided("no convention fits, so nothing was converted")
  }
}

// Comments in old files can be in any encoding, and the rest is ASCII.
fn read_input(options: Options) -> Text {
  {
    if options.out is some(out) and io.is_same_file(options.file.path(), out.path()) {
      fail Failure.bad_input("--out is the drill file itself")
    }

    io.read(options.file.path()).utf8_lossy()
  } catch io.Error(e) {
    fail Failure.bad_input("{e}")
  }
}

fn located(name: Str, remark: Remark) -> Text { "{name}:{remark.line}: {remark.message}" }

fn explain(name: Str, refusal: Refusal) -> Text {
  match refusal {
    :no_holes => "{name}: there are no holes in it"
    :contradicts_file(chosen) => "{name}: --choose {chosen} contradicts what the file declares"
    :unreadable(remark) | :doubtful_size(remark) => located(name, remark)
  }
}

// Prints the message on standard error, with any control characters escaped, and returns the code.
fn report_error(exit_code: u8, message: Str) -> u8 {
  io.report(exit_code, "drillscale: {system.unquoted_line(message)}")
}

fn main() -> u8 {
  options = cli.read<Options>("drillscale") catch e { return cli.report(e) }
  run(options) catch failure {
    return match failure {
      :undecided(message) => report_error(1, message)
      :bad_input(message) => report_error(2, message)
      :write_failed(message) => report_error(3, message)
    }
  }

  0
}

// The command line of covmerge. Only this module and source_folder.stet read or write anything.
import cli
import io
import system
import ./change { Change, Missing }
import ./check { Check, Minimums }
import ./file_paths { NormalPath, normalize }
import ./git_diff { FileDiff }
import ./job { Job }
import ./layout
import ./lcov
import ./locate { Locator }
import ./merge { Merge }
import ./minimum { Minimum }
import ./moves { Move }
import ./pattern { Pattern }
import ./report { Report }
import ./revision
import ./source_folder { Selection, SourceFolder }
import ./stamp { stamp_job }

// Merges the LCOV tracefiles of many test jobs, and reports what's left untested.
data Options {
  source: cli.File?,          // the project's source folder (by default, the current one)
  moves: List<(Text, Text)>,  // read the jobs' folder FROM as the folder TO in the source folder
  command: Command,
}

type Command =
  // merge the jobs' tracefiles, and print the report
  | report(tracefiles: Tracefiles, ReportOptions)
  // merge them in the same way, and pass or fail a change or the project by its coverage
  | check(tracefiles: Tracefiles, CheckOptions, ReportOptions)
  // print a job's tracefile with each file's revision added (run this in the job)
  | stamp(tracefile: cli.File, StampOptions)

type Tracefiles = List<cli.File> where it.size > 0

data ReportOptions {
  assume_current: Bool,  // count records with no stamp, unless their lines show another revision
  suites: List<(Text, Pattern)>,  // put the jobs whose tracefiles match in one suite
  include: List<Pattern>,  // count these files too, whatever their language
  exclude: List<Pattern>,  // leave out these files or folders
  top: Size = 10,  // how many rows to show in each list
  all: Bool,  // show every row
}

data CheckOptions {
  diff: cli.FileOrDash?,   // count only the lines that this git diff adds
  min_lines: Minimum?,     // fail unless at least P percent of the lines are covered
  min_branches: Minimum?,  // fail unless at least P percent of the branches are covered
} where min_lines is not none or min_branches is not none, "--min-lines or --min-branches is needed"

data StampOptions {
  suite: SuiteName?,  // the suite that this job is part of
}

type SuiteName = Text
  where not it.is_blank() and not it.has_controls(), "has to be one line of text"

CheckOptions is cli.Cli {
  diff as "--diff FILE", min_lines as "--min-lines P", min_branches as "--min-branches P"
}

StampOptions is cli.Cli { suite as "--suite NAME" }

Options is cli.Cli {
  source as "--source DIR", moves as "--map FROM=TO", command as "COMMAND"
}

ReportOptions is cli.Cli {
  suites as "--suite NAME=PATTERN",
  include as "--include PATTERN",
  exclude as "--exclude PATTERN",
  top as "--top N"
}

// Input that there's no carrying on from.
data BadInput { message: Text }

data Outcome { output: List<u8>, has_problems: Bool, misses_minimum: Bool = false }

fn run(options: Options) -> Outcome {
  folder = SourceFolder.open(if options.source is some(source) { source.path() } else { "." })
  locator = Locator(folder.paths, options.moves.map(((from, to)) => Move.between(from, to)))
  match options.command {
    :report(tracefiles, chosen) => run_report(folder, locator, tracefiles, chosen)
    :check(tracefiles, chosen, shared) => run_check(folder, locator, tracefiles, chosen, shared)
    :stamp(tracefile, chosen) => run_stamp(folder, locator, tracefile, chosen)
  }
}

fn ReportOptions.selection(self) -> Selection { Selection { include: @include, exclude: @exclude } }

fn ReportOptions.row_limit(self) -> Size? {
  if @all { none } else { @top }
}

fn merge_tracefiles(
  folder: SourceFolder,
  take locator: Locator,
  tracefiles: [cli.File],
  options: ReportOptions,
) -> Merge {
  // No record is still held, where it would neither count nor be listed.
  claim if succeeds {
    every _, file in result.files { not file.held.has_any }
  }

  selection = options.selection()
  sources = folder.paths.filter(path => selection.counts(path)).map(path => folder.read(path))
  if sources.is_empty() {
    fail BadInput { message: "found no source files (check --source, --include and --exclude)" }
  }

  excluded = Set.of(folder.paths.filter(path => selection.excludes(path)))
  unstamped: revision.Unstamped = if options.assume_current { :assume_current } else { :leave_out }
  var merged = Merge(locator, sources, excluded, unstamped)
  for tracefile in tracefiles {
    name = normalize(tracefile.text())
    suite = options.suites.first_where(((_, pattern)) => pattern.matches(name))?.0
    merged.add(read_job(folder, name, suite, io.read(tracefile.path())))
  }

  merged.finish()
  merged
}

fn run_report(
  folder: SourceFolder,
  take locator: Locator,
  tracefiles: [cli.File],
  options: ReportOptions,
) -> Outcome {
  findings = Report.of(merge_tracefiles(folder, locator, tracefiles, options))
  text = layout.report_text(findings, options.row_limit())
  Outcome { output: text.into_bytes(), has_problems: findings.has_problems() }
}

fn run_check(
  folder: SourceFolder,
  take locator: Locator,
  tracefiles: [cli.File],
  options: CheckOptions,
  report_options: ReportOptions,
) -> Outcome {
  diff = options.diff.map(file => read_diff(file))
  merged = merge_tracefiles(folder, locator, tracefiles, report_options)
  added = diff.map(parts => find_change(parts, merged, folder, report_options.selection()))
  minimums = Minimums { lines: options.min_lines, branches: options.min_branches }
  checked = Check.of(merged, added, minimums)
  Outcome {
    output: layout.check_text(checked, report_options.row_limit()).into_bytes(),
    has_problems: checked.verdict is :undecided,
    misses_minimum: checked.verdict is :missed(_),
  }
}

fn read_diff(file: cli.FileOrDash) -> List<FileDiff> {
  contents = io.reader_or_stdin(file.path()).read_all()
  git_diff.parse(contents) catch e {
    name = if file.file() is none { "standard input" } else { file.text() }
    part: Text = if e.path is some(path) { " (in the changes to {path})" } else { "" }
    fail BadInput { message: "{name}:{e.line_number}: {e.problem.message}{part}" }
  }
}

fn find_change(
  diff: [FileDiff],
  merged: Merge,
  folder: SourceFolder,
  selection: Selection,
) -> Change {
  paths = diff
    .map(part => part.path)
    .filter(path => not selection.excludes(path) and not folder.has(path))
  sources = paths.filter(path => selection.counts(path))
  missing = Missing { paths: Set.of(paths), sources: Set.of(sources) }
  Change.of(diff, merged.files, missing) catch misfit {
    message: Text = match misfit {
      :missing(path) => "{path}: the diff adds lines to this file, but it isn't in the source"
        + " folder (check --source, or use git diff --relative)"
      :binary(path) => "{path}: the diff gives this source file as binary, so its lines can't be"
        + " checked (use git diff --text)"
      :missing_binary(path) => "{path}: the diff gives this file as binary, and it isn't in the"
        + " source folder (check --source, and use git diff --text --relative)"
      :differs(path, line_number) =>
        "{path}:{line_number}: this line differs in the diff, which must be of another revision"
    }

    fail BadInput { message }
  }
}

fn run_stamp(
  folder: SourceFolder,
  locator: Locator,
  tracefile: cli.File,
  options: StampOptions,
) -> Outcome {
  name = normalize(tracefile.text())
  contents = io.read(tracefile.path())
  job = read_job(folder, name, options.suite, contents)
  stamped = stamp_job(job, contents, locator, path => folder.read(path))
  if not stamped.omissions.is_empty() {
    io.print_error(layout.omissions_text(stamped.omissions).trim_end())
  }

  has_problems = stamped.omissions.any(omission => omission.reason.is_problem)
  Outcome { output: stamped.tracefile, has_problems }
}

fn read_job(folder: SourceFolder, name: Str, take suite: Text?, tracefile: [u8]) -> Job {
  records = lcov.parse(tracefile) catch e {
    fail BadInput { message: "{name}:{e.line_number}: {e.problem.message}" }
  }

  unlisted = folder.find_unlisted(Set.of(records.map(record => NormalPath(record.path))))
  Job { name, suite, records, unlisted }
}

fn complain(exit_code: u8, message: Str) -> u8 {
  io.report(exit_code, "covmerge: {system.unquoted_line(message)}")
}

fn main() -> u8 {
  options = cli.read<Options>("covmerge") catch e { return cli.report(e) }
  outcome = run(options) catch e {
    return match e {
      BadInput(bad) => complain(2, bad.message)
      io.Error(error) => complain(2, "{error}")
    }
  }

  io.with_stdout(add => add(outcome.output)) catch e {
    return complain(3, "the output is incomplete: {e}")
  }

  if outcome.has_problems {
    return complain(1, "there were problems, each marked PROBLEM")
  }

  if outcome.misses_minimum { 4 } else { 0 }
}

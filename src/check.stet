// Passes or fails a change, or a whole project, by its coverage.
import ./change { Change }
import ./merge { Merge }
import ./merged_file { MergedFile }
import ./minimum { Minimum }
import ./report { Report }
import ./tally { Tally }

// What counts in one file. Each list has line numbers, in order.
pub data CheckedFile {
  path: Text,
  lines: Tally,
  branches: Tally,
  untested_lines: List<Int>,
  untested_branch_lines: List<Int>,
}

pub data Minimums { lines: Minimum? = none, branches: Minimum? = none }

pub type Verdict = undecided | missed(Minimums) | passed

pub data Check {
  is_of_change: Bool,
  lines: Tally,
  branches: Tally,
  files: List<CheckedFile>,  // those with the most untested lines first
  report: Report,            // of the whole project, for its problems
  verdict: Verdict,
}

// With no change, it checks the whole project.
pub fn Check.of(merge: Merge, change: Change?, minimums: Minimums) -> Check {
  files = rank_files(merge, change)
  var lines = Tally {}, branches = Tally {}
  for file in files {
    lines = lines.plus(file.lines)
    branches = branches.plus(file.branches)
  }

  report = Report.of(merge)
  verdict: Verdict = if report.has_problems() {
    :undecided
  } else {
    minimums.judge(lines, branches)
  }

  Check { is_of_change: change is not none, lines, branches, files, report, verdict }
}

fn Minimums.judge(self, lines: Tally, branches: Tally) -> Verdict {
  missed = Minimums { lines: if_missed(@lines, lines), branches: if_missed(@branches, branches) }
  if missed.lines is none and missed.branches is none { :passed } else { :missed(missed) }
}

fn if_missed(minimum: Minimum?, tally: Tally) -> Minimum? {
  if (try minimum).is_met_by(tally) { none } else { minimum }
}

// Leaves out the files in which nothing counts.
fn rank_files(merge: Merge, change: Change?) -> List<CheckedFile> {
  merge.files
    .map((_, file) => check_file(file, change))
    .filter(file => file.lines.total > 0 or file.branches.total > 0)
    .sorted_by(file => (-file.lines.missed(), -file.branches.missed(), file.path[..]))
}

fn is_checked(change: Change?, path: Str, line_number: Int) -> Bool {
  if change is some(known) { known.adds(path, line_number) } else { true }
}

fn check_file(file: MergedFile, change: Change?) -> CheckedFile {
  path = file.source.path
  all_lines = file.lines()
  lines = List.filled_by(all_lines.size, at => {
    if is_checked(change, path, at + 1) { all_lines[at] } else { none }
  })

  branches = file.branches().filter(branch => is_checked(change, path, branch.line))
  var untested_lines = List<Int>()
  for at, line in lines {
    if line is some(:nobody) { untested_lines.push(at + 1) }
  }

  CheckedFile {
    path,
    lines: Tally.of(lines),
    branches: Tally.of(branches.map(branch => some(branch.reach))),
    untested_lines,
    untested_branch_lines: branches.filter(each => each.reach is :nobody).map(each => each.line),
  }
}

// Passes or fails a project by its coverage.
import ./merge { Merge }
import ./merged_file { MergedFile }
import ./minimum { Minimum }
import ./report { Report }
import ./tally { Tally }

// What counts in one file. Each list has line numbers, in order.
pub data CheckedFile {
  path: Text,
  lines: Tally,
  branches: Tally,
  untested_lines: List<Int>,
  untested_branch_lines: List<Int>,
}

pub data Minimums { lines: Minimum? = none, branches: Minimum? = none }

pub type Verdict = undecided | missed(Minimums) | passed

pub data Check {
  lines: Tally,
  branches: Tally,
  files: List<CheckedFile>,  // those with the most untested lines first
  report: Report,            // of the whole project, for its problems
  verdict: Verdict,
}

pub fn Check.of(merge: Merge, minimums: Minimums) -> Check {
  files = rank_files(merge)
  var lines = Tally {}, branches = Tally {}
  for file in files {
    lines = lines.plus(file.lines)
    branches = branches.plus(file.branches)
  }

  report = Report.of(merge)
  verdict: Verdict = if report.has_problems() {
    :undecided
  } else {
    minimums.judge(lines, branches)
  }

  Check { lines, branches, files, report, verdict }
}

fn Minimums.judge(self, lines: Tally, branches: Tally) -> Verdict {
  missed = Minimums { lines: if_missed(@lines, lines), branches: if_missed(@branches, branches) }
  if missed.lines is none and missed.branches is none { :passed } else { :missed(missed) }
}

fn if_missed(minimum: Minimum?, tally: Tally) -> Minimum? {
  if (try minimum).is_met_by(tally) { none } else { minimum }
}

// Leaves out the files in which nothing counts.
fn rank_files(merge: Merge) -> List<CheckedFile> {
  merge.files
    .map((_, file) => check_file(file))
    .filter(file => file.lines.total > 0 or file.branches.total > 0)
    .sorted_by(file => (-file.lines.missed(), -file.branches.missed(), file.path[..]))
}

fn check_file(file: MergedFile) -> CheckedFile {
  lines = file.lines()
  branches = file.branches()
  var untested_lines = List<Int>()
  for at, line in lines {
    if line is some(:nobody) { untested_lines.push(at + 1) }
  }

  CheckedFile {
    path: file.source.path,
    lines: Tally.of(lines),
    branches: Tally.of(branches.map(branch => some(branch.reach))),
    untested_lines,
    untested_branch_lines: branches.filter(each => each.reach is :nobody).map(each => each.line),
  }
}

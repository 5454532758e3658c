// Passes or fails a change, or a whole project, by its coverage.
import ./change { Change }
import ./coverage { Reach }
import ./merge { Merge }
import ./merged_file { BranchReach, MergedFile }
import ./minimum { Minimum }
import ./report { Report, has_problem }
import ./tally { Tally }

// What counts in one file. Each list has line numbers, in order.
pub data CheckedFile {
  path: Text,
  lines: Tally,
  branches: Tally,
  untested_lines: List<Int>,
  untested_branch_lines: List<Int>,
}

pub data Minimums { lines: Minimum? = none, branches: Minimum? = none }

pub type Verdict = undecided | missed(Minimums) | passed

pub data Check {
  is_of_change: Bool,
  lines: Tally,
  branches: Tally,
  files: List<CheckedFile>,  // those with the most untested lines first
  report: Report,            // of the whole project, for its problems
  verdict: Verdict,
}

// With no change, it checks the whole project.
pub fn Check.of(merge: Merge, change: Change?, minimums: Minimums) -> Check {
  // The totals take in every source file once.
  claim if check_files(merge, change) returns all {
    result.lines.total == all.sum(file => file.lines.total)
      and result.lines.covered == all.sum(file => file.lines.covered)
      and result.branches.total == all.sum(file => file.branches.total)
      and result.branches.covered == all.sum(file => file.branches.covered)
  }

  claim result.files == rank(check_files(merge, change))
  claim (result.verdict is :undecided) == has_problem(merge)
  claim (result.verdict is :passed)
    == (not has_problem(merge)
      and meets(result.lines, minimums.lines)
      and meets(result.branches, minimums.branches))

  files = check_files(merge, change)
  var lines = Tally {}, branches = Tally {}
  for file in files {
    lines = lines.plus(file.lines)
    branches = branches.plus(file.branches)
  }

  report = Report.of(merge)
  verdict: Verdict = if report.has_problems() {
    :undecided
  } else {
    minimums.judge(lines, branches)
  }

  Check { is_of_change: change is not none, lines, branches, files: rank(files), report, verdict }
}

fn Minimums.judge(self, lines: Tally, branches: Tally) -> Verdict {
  missed = Minimums { lines: if_missed(@lines, lines), branches: if_missed(@branches, branches) }
  if missed.lines is none and missed.branches is none { :passed } else { :missed(missed) }
}

fn if_missed(minimum: Minimum?, tally: Tally) -> Minimum? {
  if (try minimum).is_met_by(tally) { none } else { minimum }
}

// Leaves out the files in which nothing counts.
fn rank(files: [CheckedFile]) -> List<CheckedFile> {
  files
    .filter(file => file.lines.total > 0 or file.branches.total > 0)
    .sorted_by(file => (-file.lines.missed(), -file.branches.missed(), file.path[..]))
}

fn check_files(merge: Merge, change: Change?) -> List<CheckedFile> {
  claim result.size == merge.files.size
  claim every at, entry in merge.files.entry_list() {
    result[at] == check_file(entry.value, change)
  }

  merge.files.map((_, file) => check_file(file, change))
}

fn is_checked(change: Change?, path: Str, line_number: Int) -> Bool {
  if change is some(known) { known.adds(path, line_number) } else { true }
}

// These two count what a report does, but only on the lines that are in scope.
fn checked_lines(file: MergedFile, change: Change?) -> List<Reach?> {
  claim if file.lines() returns reported {
    result.size == reported.size and every at, line in reported {
      if is_in_scope(change, file, at + 1) { result[at] == line } else { result[at] is none }
    }
  }

  lines = file.lines()
  List.filled_by(lines.size, at => {
    if is_checked(change, file.source.path, at + 1) { lines[at] } else { none }
  })
}

fn checked_branches(file: MergedFile, change: Change?) -> List<BranchReach> {
  claim result == file.branches().filter(branch => is_in_scope(change, file, branch.line))

  file.branches().filter(branch => is_checked(change, file.source.path, branch.line))
}

fn check_file(file: MergedFile, change: Change?) -> CheckedFile {
  claim result.path == file.source.path and result.lines == Tally.of(checked_lines(file, change))
  claim if checked_branches(file, change) returns counted {
    result.branches.total == counted.size
      and result.branches.covered == counted.count(branch => branch.reach is not :nobody)
  }

  lines = checked_lines(file, change)
  branches = checked_branches(file, change)
  var untested_lines = List<Int>()
  for at, line in lines {
    if line is some(:nobody) { untested_lines.push(at + 1) }
  }

  CheckedFile {
    path: file.source.path,
    lines: Tally.of(lines),
    branches: Tally.of(branches.map(branch => some(branch.reach))),
    untested_lines,
    untested_branch_lines: branches.filter(each => each.reach is :nobody).map(each => each.line),
  }
}

// The rest of this file defines the terms of the claims above.

spec fn is_in_scope(change: Change?, file: MergedFile, line_number: Int) -> Bool {
  if change is some(known) { known.adds(file.source.path, line_number) }
}

spec fn meets(tally: Tally, minimum: Minimum?) -> Bool {
  if minimum is some(least) { 1000 * tally.covered >= least.per_mille * tally.total }
}

// All that a report says. Every list is in an order that doesn't depend on the order of the jobs.
import ./folders { Folder }
import ./functions { FunctionCoverage, tally_functions }
import ./marks { StrayMark }
import ./merge { Merge }
import ./omissions { Omission }
import ./stretches { Stretch, find_stretches }
import ./suites { Suite, rank_suites }
import ./tally { Tally }

pub data UnloadedFile { path: Text, lines: Int }

pub data UntestedStretch { path: Text, stretch: Stretch }

pub data Report {
  folders: List<Folder>,
  functions: List<FunctionCoverage>,  // those with the most untested lines first
  stretches: List<UntestedStretch>,   // the longest first
  unloaded: List<UnloadedFile>,       // the largest first
  suites: List<Suite>,
  omissions: List<Omission>,
  stray_marks: List<(Text, StrayMark)>,  // each with its file's path
}

pub fn Report.of(merge: Merge) -> Report {
  var unloaded = List<UnloadedFile>(), stray_marks = List<(Text, StrayMark)>()
  for path, file in merge.files {
    lines = Tally.of(file.lines()).total
    if not file.is_loaded and lines > 0 { unloaded.push(UnloadedFile { path, lines }) }
    for stray in file.source.stray_marks { stray_marks.push((path, stray)) }
  }

  Report {
    folders: folders.tally_folders(merge.files),
    functions: rank_functions(merge),
    stretches: rank_stretches(merge),
    unloaded: unloaded.sorted_by(file => (-file.lines, file.path[..])),
    suites: rank_suites(merge),
    omissions: merge.omissions.keys().sorted_by(each => (each.job[..], each.path[..])),
    stray_marks: stray_marks.sorted_by(((path, stray)) => (path[..], stray.line_number)),
  }
}

fn rank_functions(merge: Merge) -> List<FunctionCoverage> {
  var found = List<FunctionCoverage>()
  for _, file in merge.files { found.append(tally_functions(file)) }

  found.sort_by(
    each => (-each.lines.missed(), -each.branches.missed(), each.path[..], each.first_line)
  )
  found
}

fn rank_stretches(merge: Merge) -> List<UntestedStretch> {
  var found = List<UntestedStretch>()
  for path, file in merge.files {
    for stretch in find_stretches(file.lines()) { found.push(UntestedStretch { path, stretch }) }
  }

  found.sort_by(each => (-each.stretch.size, each.path[..], each.stretch.start))
  found
}

// Returns whether the numbers may be wrong for a reason that the user can mend.
pub fn Report.has_problems(self) -> Bool {
  @omissions.any(omission => omission.reason.is_problem) or not @stray_marks.is_empty()
}

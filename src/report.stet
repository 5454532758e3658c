// All that a report says. Every list is in an order that doesn't depend on the order of the jobs.
import ./folders { Folder }
import ./functions { FunctionCoverage, tally_functions }
import ./marks { StrayMark }
import ./merge { Merge }
import ./merged_file { MergedFile }
import ./omissions { Omission }
import ./stretches { Stretch, find_stretches }
import ./suites { Suite, rank_suites }
import ./tally { Tally }

pub data UnloadedFile { path: Text, lines: Int }

pub data UntestedStretch { path: Text, stretch: Stretch }

pub data Report {
  folders: List<Folder>,
  functions: List<FunctionCoverage>,  // those with the most untested lines first
  stretches: List<UntestedStretch>,   // the longest first
  unloaded: List<UnloadedFile>,       // the largest first
  suites: List<Suite>,
  omissions: List<Omission>,
  stray_marks: List<(Text, StrayMark)>,  // each with its file's path
}

pub fn Report.of(merge: Merge) -> Report {
  claim result.folders == folders.tally_folders(merge.files)
  claim result.functions == rank_functions(merge) and result.stretches == rank_stretches(merge)
  claim result.unloaded == rank_unloaded(merge) and result.suites == rank_suites(merge)
  claim every omission: Omission {
    result.omissions.has(omission) == merge.omissions.has(omission)
  }

  claim result.stray_marks == list_stray_marks(merge)
  claim result.has_problems() == has_problem(merge)

  Report {
    folders: folders.tally_folders(merge.files),
    functions: rank_functions(merge),
    stretches: rank_stretches(merge),
    unloaded: rank_unloaded(merge),
    suites: rank_suites(merge),
    omissions: merge.omissions.keys().sorted_by(each => (each.job[..], each.path[..])),
    stray_marks: list_stray_marks(merge),
  }
}

pub spec fn has_problem(merge: Merge) -> Bool {
  (any omission in merge.omissions { omission.reason.is_problem })
    or any _, file in merge.files { file.source.stray_marks.size > 0 }
}

spec fn lines_of_code(file: MergedFile) -> Int {
  file.source.lines.count(line => line.is_code() and not line.is_excluded)
}

fn rank_unloaded(merge: Merge) -> List<UnloadedFile> {
  claim every entry: UnloadedFile {
    result.has(entry)
      == (merge.files.get(entry.path) is some(file)
        and not file.is_loaded()
        and entry.lines == lines_of_code(file)
        and entry.lines > 0)
  }

  var found = List<UnloadedFile>()
  for path, file in merge.files {
    invariant every each, other in merge.files {
      if not _rest.has(each) and not other.is_loaded() {
        lines_of_code(other) == 0
          or any entry in found { entry.path == each and entry.lines == lines_of_code(other) }
      }
    }

    if file.is_loaded() { continue }
    lines = Tally.of(file.lines()).total
    prove lines == lines_of_code(file)
    if lines > 0 { found.push(UnloadedFile { path, lines }) }
  }

  found.sorted_by(file => (-file.lines, file.path[..]))
}

fn rank_functions(merge: Merge) -> List<FunctionCoverage> {
  claim every function in result {
    any _, file in merge.files { tally_functions(file).has(function) }
  }

  claim every _, file in merge.files {
    every function in tally_functions(file) { result.has(function) }
  }

  claim every i in 1..result.size {
    (above, below) = (result[i - 1].lines, result[i].lines)
    above.total - above.covered >= below.total - below.covered
  }

  var found = List<FunctionCoverage>()
  for _, file in merge.files { found.append(tally_functions(file)) }

  found.sort_by(
    each => (-each.lines.missed(), -each.branches.missed(), each.path[..], each.first_line)
  )
  found
}

fn rank_stretches(merge: Merge) -> List<UntestedStretch> {
  claim every each in result {
    merge.files.get(each.path) is some(file) and find_stretches(file.lines()).has(each.stretch)
  }

  claim every path, file in merge.files {
    every stretch in find_stretches(file.lines()) { result.has(UntestedStretch { path, stretch }) }
  }

  claim every i in 1..result.size { result[i - 1].stretch.size >= result[i].stretch.size }

  var found = List<UntestedStretch>()
  for path, file in merge.files {
    for stretch in find_stretches(file.lines()) { found.push(UntestedStretch { path, stretch }) }
  }

  found.sort_by(each => (-each.stretch.size, each.path[..], each.stretch.start))
  found
}

fn list_stray_marks(merge: Merge) -> List<(Text, StrayMark)> {
  claim every (path, stray) in result {
    merge.files.get(path) is some(file) and file.source.stray_marks.has(stray)
  }

  claim every path, file in merge.files {
    every stray in file.source.stray_marks { result.has((path, stray)) }
  }

  claim result.is_empty() == every _, file in merge.files { file.source.stray_marks.size == 0 }

  var found = List<(Text, StrayMark)>()
  for path, file in merge.files {
    for stray in file.source.stray_marks { found.push((path, stray)) }
  }

  found.sorted_by(((path, stray)) => (path[..], stray.line_number))
}

// Returns whether the numbers may be wrong for a reason that the user can mend.
pub fn Report.has_problems(self) -> Bool {
  @omissions.any(omission => omission.reason.is_problem) or not @stray_marks.is_empty()
}

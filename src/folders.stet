// Coverage by folder.
import ./file_paths
import ./merged_file { MergedFile }
import ./tally { Tally }

// A folder's tallies take in its subfolders. The path of the source folder itself is empty, and any
// other ends in a slash.
pub data Folder { path: Text, lines: Tally = Tally {}, branches: Tally = Tally {} }

// Returns each folder that has a source file somewhere below it, with parents before children.
pub fn tally_folders(files: Map<Text, MergedFile>) -> List<Folder> {
  claim if tally_files(files) returns tallies {
    every folder in result { sums_files_below(folder, tallies) }
  }

  claim files.is_empty() or result.any(folder => folder.path == "")

  tallies = tally_files(files)
  var folders = Map<Text, Folder>()
  for done, file in tallies {
    invariant done == 0 or folders.has("")
    invariant every path: Text {
      every count: Count {
        count.in_folder(folders.get(path)) == count.below(path, tallies[..done])
      }
    }

    add_file(edit folders, file)
  }

  folders.values().sorted_by(folder => folder.path[..])
}

data FileTally { path: Text, lines: Tally, branches: Tally }

fn tally_files(files: Map<Text, MergedFile>) -> List<FileTally> {
  claim result.size == files.size
  claim every at, entry in files.entry_list() {
    branches = entry.value.branches()
    result[at].path == entry.key
      and result[at].lines == Tally.of(entry.value.lines())
      and result[at].branches.total == branches.size
      and result[at].branches.covered == branches.count(branch => branch.reach is not :nobody)
  }

  files.map((path, file) => FileTally {
    path,
    lines: Tally.of(file.lines()),
    branches: Tally.of(file.branches().map(branch => some(branch.reach))),
  })
}

fn add_file(edit folders: Map<Text, Folder>, file: FileTally) {
  proved require every path, folder in folders { folder.path == path }
  claim every path, folder in folders { folder.path == path }
  claim folders.has("")
  claim every path: Text {
    every count: Count {
      count.in_folder(folders.get(path))
        == count.in_folder((old folders).get(path)) + count.share(path, file)
    }
  }

  starts = file_paths.name_starts(file.path)
  for done, at in starts {
    invariant every path, folder in folders { folder.path == path }
    invariant if starts[..done].has(0) { folders.has("") }
    invariant every path: Text {
      every count: Count {
        count.in_folder(folders.get(path))
          == count.in_folder((old folders).get(path))
            + if starts[..done].has(path.size) { count.share(path, file) } else { 0 }
      }
    }

    edit folder = folders.get_or_insert(file.path[..at], Folder { path: file.path[..at] })
    folder.lines = folder.lines.plus(file.lines)
    folder.branches = folder.branches.plus(file.branches)
  }
}

// The rest of this file defines the terms of the claims above.

// The four numbers that a folder has.
type Count = covered_lines | all_lines | covered_branches | all_branches

spec fn Count.among(self, lines: Tally, branches: Tally) -> Int {
  match self {
    :covered_lines => lines.covered
    :all_lines => lines.total
    :covered_branches => branches.covered
    :all_branches => branches.total
  }
}

spec fn Count.in_folder(self, folder: Folder?) -> Int {
  if folder is some(known) { @among(known.lines, known.branches) } else { 0 }
}

// A file counts for each folder that it's below, and for no other.
spec fn Count.share(self, folder: Str, file: FileTally) -> Int {
  is_below = file.path.starts_with(folder) and (folder.size == 0 or folder[folder.size - 1] == '/')
  if is_below { @among(file.lines, file.branches) } else { 0 }
}

spec fn Count.below(self, folder: Str, files: [FileTally]) -> Int {
  files.sum(file => @share(folder, file))
}

spec fn sums_files_below(folder: Folder, files: [FileTally]) -> Bool {
  every count: Count { count.in_folder(folder) == count.below(folder.path, files) }
}

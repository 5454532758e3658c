// Coverage by folder.
import ./locate
import ./merged_file { MergedFile }
import ./tally { Tally }

// A folder's tallies take in its subfolders. The path of the source folder itself is empty, and any
// other ends in a slash.
pub data Folder { path: Text, lines: Tally = Tally {}, branches: Tally = Tally {} }

// Returns each folder that has a source file somewhere below it, with parents before children.
pub fn tally_folders(files: Map<Text, MergedFile>) -> List<Folder> {
  var folders = Map<Text, Folder>()
  for path, file in files {
    lines = Tally.of(file.lines())
    branches = Tally.of(file.branches().map(branch => some(branch.reach)))
    for at in locate.name_starts(path) {
      edit folder = folders.get_or_insert(path[..at], Folder { path: path[..at] })
      folder.lines = folder.lines.plus(lines)
      folder.branches = folder.branches.plus(branches)
    }
  }

  folders.values().sorted_by(folder => folder.path[..])
}

// The lines that a diff adds. There's a Change only for a diff that fits the source folder.
import ./git_diff { FileDiff }
import ./merged_file { MergedFile }

pub type Change { added: Map<Text, Set<Int>> }

pub type Misfit = missing(Text) | differs(path: Text, line_number: Int)

// `missing` has the diff's paths that neither exist nor are excluded.
pub fn Change.of(diff: [FileDiff], files: Map<Text, MergedFile>, missing: Set<Text>) -> Change {
  var change = Change { added: Map() }
  for part in diff {
    if misfit_of(part, files, missing) is some(misfit) { fail misfit }
    change.add(part)
  }

  change
}

fn misfit_of(part: FileDiff, files: Map<Text, MergedFile>, missing: Set<Text>) -> Misfit? {
  if missing.has(part.path) and part.lines.any(line => line.is_added) { return :missing(part.path) }

  file = try files.get(part.path)
  differing = try part.lines.first_where(line => not file.source.has_line(line.number, line.text))
  :differs(part.path, differing.number)
}

fn Change.add(edit self, part: FileDiff) {
  edit numbers = @added.get_or_insert(part.path, Set())
  for line in part.lines {
    if line.is_added { numbers.add(line.number) }
  }
}

pub fn Change.adds(self, path: Str, line_number: Int) -> Bool {
  @added.get(path) is some(numbers) and numbers.has(line_number)
}

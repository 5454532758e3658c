// The lines that a diff adds. There's a Change only for a diff that fits the source folder.
import ./git_diff { FileDiff, NewLine }
import ./merged_file { MergedFile }
import ./versions { empty_file_stamp }

pub type Change { added: Map<Text, Set<Int>> }

pub type Misfit =
  | missing(Text)
  | binary(Text)
  | missing_binary(Text)
  | differs(path: Text, line_number: Int)

// The diff's paths that neither exist nor are excluded, and those of them that are named as source.
pub data Missing { paths: Set<Text>, sources: Set<Text> }

pub fn Change.of(diff: [FileDiff], files: Map<Text, MergedFile>, missing: Missing) -> Change {
  claim succeeds == every part in diff { fits(part, files, missing) }

  // No source file's change slips through unseen, as binary, even if its path looks missing.
  claim if any part in diff {
    part.is_binary and (files.has(part.path) or missing.sources.has(part.path))
  } {
    fails
  }

  claim if succeeds {
    every path: Text {
      every number: Int {
        result.adds(path, number)
          == any part in diff { part.path == path and is_added(part.lines, number) }
      }
    }
  }

  var change = Change { added: Map() }
  for part in diff {
    if misfit_of(part, files, missing) is some(misfit) { fail misfit }
    change.add(part)
  }

  change
}

fn misfit_of(part: FileDiff, files: Map<Text, MergedFile>, missing: Missing) -> Misfit? {
  claim (result is none) == fits(part, files, missing)

  if missing.paths.has(part.path) and part.lines.any(line => line.is_added) {
    return :missing(part.path)
  }

  if part.is_binary and missing.sources.has(part.path) { return :missing_binary(part.path) }

  file = try files.get(part.path)
  if part.is_binary { return :binary(part.path) }

  differing = try part.lines.first_where(line => not file.source.has_line(line.number, line.text))
  :differs(part.path, differing.number)
}

fn Change.add(edit self, part: FileDiff) {
  claim every path: Text {
    every number: Int {
      @adds(path, number)
        == ((old self).adds(path, number) or (part.path == path and is_added(part.lines, number)))
    }
  }

  edit numbers = @added.get_or_insert(part.path, Set())
  for line in part.lines {
    if line.is_added { numbers.add(line.number) }
  }
}

pub fn Change.adds(self, path: Str, line_number: Int) -> Bool {
  @added.get(path) is some(numbers) and numbers.has(line_number)
}

// The rest of this file defines the terms of the claims above.

spec fn is_added(lines: [NewLine], number: Int) -> Bool {
  any line in lines { line.is_added and line.number == number }
}

spec fn fits(part: FileDiff, files: Map<Text, MergedFile>, missing: Missing) -> Bool {
  is_source = files.has(part.path) or missing.sources.has(part.path)
  not (part.is_binary and is_source) and every line in part.lines {
    not (line.is_added and missing.paths.has(part.path))
      and if files.get(part.path) is some(file) {
        file.source.revision != empty_file_stamp
          and file.source.lines.get(line.number - 1) is some(own)
          and own.text == line.text
      }
  }
}

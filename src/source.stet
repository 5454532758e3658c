// A source file, as it is in the source folder.
import ./content { Content, find_code }
import ./languages
import ./marks { StrayMark, is_marked_out, is_stray }
import ./versions { empty_file_stamp, stamp_of }

pub data Line {
  text: List<u8>,  // without its line ending
  content: Content,
  is_excluded: Bool,
  are_branches_excluded: Bool,
}

pub fn Line.is_code(self) -> Bool { @content.is_code() }

pub data Source {
  path: Text,
  revision: Text,  // the stamp of its contents
  lines: List<Line>,
  stray_marks: List<StrayMark>,
}

pub fn Source.new(path: Str, contents: [u8]) -> Source {
  claim result.path == path and result.revision == stamp_of(contents)

  // A line is flagged just when the marks exclude it, and just the marks with no partner are
  // strays.
  claim if split_lines(contents) returns written {
    result.lines.size == written.size
      and (every at, line in result.lines {
        line.text == written[at]
          and line.is_excluded == is_marked_out(written, :lines, at, line.is_code())
          and line.are_branches_excluded == is_marked_out(written, :branches, at, line.is_code())
      })
      and every stray: StrayMark {
        result.stray_marks.has(stray)
          == (is_stray(written, :lines, stray) or is_stray(written, :branches, stray))
      }
  }

  texts = split_lines(contents)
  found = find_code(texts, languages.syntax_of(path))
  is_code = found.map(content => content.is_code())
  for_lines = marks.find_exclusions(texts, is_code, :lines)
  for_branches = marks.find_exclusions(texts, is_code, :branches)

  var lines = List<Line>()
  for at, text in take texts {
    lines.push(Line {
      text,
      content: found[at],
      is_excluded: for_lines.is_excluded[at],
      are_branches_excluded: for_branches.is_excluded[at],
    })
  }

  stray_marks = for_lines.strays + for_branches.strays
  Source { path, revision: stamp_of(contents), lines, stray_marks }
}

// An empty file's one line is made up, so no diff can show it.
pub fn Source.has_line(self, number: Int, text: [u8]) -> Bool {
  1 <= number <= @lines.size and @lines[number - 1].text == text and @revision != empty_file_stamp
}

// An empty file has one line, since some tools report a hit on it.
fn split_lines(contents: [u8]) -> List<List<u8>> {
  body = contents.strip_suffix("\n") else contents
  body.split('\n').map(line => copy (line.strip_suffix("\r") else line))
}

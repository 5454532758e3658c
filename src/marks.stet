// Finds the exclusion marks in a source file. They're the ones that lcov reads.

// The marks that exclude one line, and those that open and close a section.
pub table Marks | line: Str           | start: Str           | stop: Str {
  lines         | "LCOV_EXCL_LINE"    | "LCOV_EXCL_START"    | "LCOV_EXCL_STOP"
  branches      | "LCOV_EXCL_BR_LINE" | "LCOV_EXCL_BR_START" | "LCOV_EXCL_BR_STOP"
}

pub data StrayMark { line_number: Int, mark: Text }

pub data Exclusions { is_excluded: List<Bool>, strays: List<StrayMark> }

// A section takes in the line of its start mark. As in lcov, it stops short of any code on the line
// of its stop mark. A start mark with no stop is a stray and excludes nothing, since a slip
// shouldn't hide the rest of a file.
pub fn find_exclusions(lines: [List<u8>], is_code: [Bool], marks: Marks) -> Exclusions {
  require is_code.size == lines.size
  claim result.is_excluded.size == lines.size

  var is_excluded = lines.map(line => has_mark(line, marks.line))
  var strays = List<StrayMark>()
  var open: Int? = none
  for at, line in lines {
    if has_mark(line, marks.start) {
      if open is some(start) {
        strays.push(StrayMark { line_number: start + 1, mark: marks.start })
      }

      open = at
    }

    if not has_mark(line, marks.stop) { continue }

    if open.take() is some(start) {
      for inside in start..at { is_excluded[inside] = true }
      if start == at or not is_code[at] { is_excluded[at] = true }
    } else {
      strays.push(StrayMark { line_number: at + 1, mark: marks.stop })
    }
  }

  if open is some(start) {
    strays.push(StrayMark { line_number: start + 1, mark: marks.start })
  }

  Exclusions { is_excluded, strays }
}

fn has_mark(line: [u8], mark: Str) -> Bool {
  line.contains(mark) and line.split_where(is_separator).any(word => word == mark)
}

fn is_separator(byte: u8) -> Bool { not (byte.is_letter() or byte.is_digit() or byte == '_') }

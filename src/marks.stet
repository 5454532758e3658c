// Finds the exclusion marks in a source file. They're the ones that lcov reads.

// The marks that exclude one line, and those that open and close a section.
pub table Marks | line: Str           | start: Str           | stop: Str {
  lines         | "LCOV_EXCL_LINE"    | "LCOV_EXCL_START"    | "LCOV_EXCL_STOP"
  branches      | "LCOV_EXCL_BR_LINE" | "LCOV_EXCL_BR_START" | "LCOV_EXCL_BR_STOP"
}

pub data StrayMark { line_number: Int, mark: Text }

pub data Exclusions { is_excluded: List<Bool>, strays: List<StrayMark> }

spec fn is_marked(lines: [List<u8>], at: Int, mark: Str) -> Bool {
  0 <= at < lines.size and has_mark(lines[at], mark)
}

// A section runs from a start mark to the next stop mark, with no other start mark on the way.
pub spec fn is_section(lines: [List<u8>], marks: Marks, start: Int, stop: Int) -> Bool {
  start <= stop
    and is_marked(lines, start, marks.start)
    and is_marked(lines, stop, marks.stop)
    and (every at in start + 1..stop + 1 { not is_marked(lines, at, marks.start) })
    and (every at in start..stop { not is_marked(lines, at, marks.stop) })
}

// Says whether line `start` has a start mark, and no mark follows it before line `end`.
spec fn is_open(lines: [List<u8>], marks: Marks, start: Int, end: Int) -> Bool {
  is_marked(lines, start, marks.start)
    and (every at in start + 1..end { not is_marked(lines, at, marks.start) })
    and (every at in start..end { not is_marked(lines, at, marks.stop) })
}

// A section takes in the line of its start mark. As in lcov, it stops short of any code on the line
// of its stop mark.
spec fn is_inside(at: Int, is_code: Bool, start: Int, stop: Int) -> Bool {
  start <= at <= stop and (at < stop or start == stop or not is_code)
}

// Says whether line `at` has its own mark, or is in a section that stops before line `end`.
spec fn is_excluded_before(
  lines: [List<u8>],
  marks: Marks,
  at: Int,
  is_code: Bool,
  end: Int,
) -> Bool {
  is_marked(lines, at, marks.line) or any stop in 0..end {
    any start in 0..stop + 1 {
      is_section(lines, marks, start, stop) and is_inside(at, is_code, start, stop)
    }
  }
}

pub spec fn is_marked_out(lines: [List<u8>], marks: Marks, at: Int, is_code: Bool) -> Bool {
  is_excluded_before(lines, marks, at, is_code, lines.size)
}

// Says whether `stray` is a mark that neither starts nor stops a section.
pub spec fn is_stray(lines: [List<u8>], marks: Marks, stray: StrayMark) -> Bool {
  at = stray.line_number - 1
  is_marked(lines, at, stray.mark)
    and if stray.mark == marks.start {
      every stop in at..lines.size { not is_section(lines, marks, at, stop) }
    } else {
      stray.mark == marks.stop
        and every start in 0..at + 1 { not is_section(lines, marks, start, at) }
    }
}

// A start mark with no stop is a stray and excludes nothing, since a slip shouldn't hide the rest
// of a file.
pub fn find_exclusions(lines: [List<u8>], is_code: [Bool], marks: Marks) -> Exclusions {
  require is_code.size == lines.size
  claim result.is_excluded.size == lines.size
  claim every at in 0..lines.size {
    result.is_excluded[at] == is_marked_out(lines, marks, at, is_code[at])
  }

  claim every stray: StrayMark { result.strays.has(stray) == is_stray(lines, marks, stray) }

  // No slip hides the top or the rest of a file: a line with no mark of its own is excluded only if
  // there's a start mark above it and a stop mark below it.
  claim every at in 0..lines.size {
    if result.is_excluded[at] and not has_mark(lines[at], marks.line) {
      (any start in 0..at + 1 { has_mark(lines[start], marks.start) })
        and (any stop in at..lines.size { has_mark(lines[stop], marks.stop) })
    }
  }

  var is_excluded = lines.map(line => has_mark(line, marks.line))
  var strays = List<StrayMark>()
  var open: Int? = none
  for at, line in lines {
    invariant if open is some(start) { 0 <= start < at and is_open(lines, marks, start, at) }
    invariant every start in 0..at {
      if is_open(lines, marks, start, at) { open == start }
    }

    invariant every each in 0..lines.size {
      is_excluded[each] == is_excluded_before(lines, marks, each, is_code[each], at)
    }

    invariant every stray in strays { is_stray(lines, marks, stray) }
    invariant every stray: StrayMark {
      if is_stray(lines, marks, stray) and stray.line_number <= at {
        strays.has(stray)
          or (stray.mark == marks.start and open is some(start) and start + 1 == stray.line_number)
      }
    }

    if has_mark(line, marks.start) {
      if open is some(start) {
        strays.push(StrayMark { line_number: start + 1, mark: marks.start })
      }

      open = at
    }

    if not has_mark(line, marks.stop) { continue }

    if open.take() is some(start) {
      for inside in start..at { is_excluded[inside] = true }
      if start == at or not is_code[at] { is_excluded[at] = true }
    } else {
      strays.push(StrayMark { line_number: at + 1, mark: marks.stop })
    }
  }

  if open is some(start) {
    strays.push(StrayMark { line_number: start + 1, mark: marks.start })
  }

  Exclusions { is_excluded, strays }
}

fn has_mark(line: [u8], mark: Str) -> Bool {
  line.contains(mark) and line.split_where(is_separator).any(word => word == mark)
}

fn is_separator(byte: u8) -> Bool { not (byte.is_letter() or byte.is_digit() or byte == '_') }

// Finds the untested stretches of a file.
import ./coverage { Reach }

// Covers the lines at positions start..end, counted from 0. Its size is how many of them are
// untested, so comments and excluded lines neither add to a stretch nor end it.
pub data Stretch { start: Int, end: Int, size: Int }

spec fn is_untested(line: Reach?) -> Bool { line is some(:nobody) }
spec fn is_tested(line: Reach?) -> Bool { line is some(:only(_) | :several) }

spec fn has_tested(lines: [Reach?], start: Int, end: Int) -> Bool {
  0 <= start and end <= lines.size and any at in start..end { is_tested(lines[at]) }
}

spec fn is_sound(stretch: Stretch, lines: [Reach?]) -> Bool {
  0 <= stretch.start < stretch.end <= lines.size
    and is_untested(lines[stretch.start])
    and is_untested(lines[stretch.end - 1])
    and stretch.size == lines[stretch.start..stretch.end].count(line => is_untested(line))
    and every at in stretch.start..stretch.end { not is_tested(lines[at]) }
}

// Returns the stretches in the order of the file.
pub fn find_stretches(lines: [Reach?]) -> List<Stretch> {
  claim every stretch in result { is_sound(stretch, lines) }

  // No two overlap, and together they have every untested line.
  claim every i in 1..result.size { result[i - 1].end < result[i].start }
  claim result.sum(stretch => stretch.size) == lines.count(line => is_untested(line))

  // None is cut in two.
  claim every i in 1..result.size { has_tested(lines, result[i - 1].end, result[i].start) }

  var stretches = List<Stretch>(), is_open = false
  for at, line in lines {
    invariant every stretch in stretches { is_sound(stretch, lines) and stretch.end <= at }

    invariant if stretches.last() is some(last) {
      if is_open {
        every gap in last.end..at { lines[gap] is none }
      } else {
        has_tested(lines, last.end, at)
      }
    }

    reach = line else continue
    if reach.is_covered() {
      is_open = false
    } else if is_open {
      edit last = stretches[stretches.size - 1]
      last.end = at + 1
      last.size += 1
    } else {
      stretches.push(Stretch { start: at, end: at + 1, size: 1 })
      is_open = true
    }
  }

  stretches
}

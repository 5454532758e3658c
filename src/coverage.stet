// Merges what many jobs saw of one file.
//
// Hit counts aren't kept. All that a report needs is whether no suite, one suite or several reached
// a place, and that doesn't depend on the order of the jobs, or on how often one is given.

// One way out of a decision. `name` is whatever the coverage tool calls it on that line.
pub data Branch { line: Int, name: Text }

// A place that a job can reach. A function is known by its first line.
pub type Point = line(Int) | branch(Branch) | function(Int)

pub fn Point.line_number(self) -> Int {
  match self {
    :line(number) | :function(number) => number
    :branch(branch) => branch.line
  }
}

// What one job says about one point.
pub data Hit { point: Point, is_reached: Bool }

// The suites that reach a point.
pub type Reach = nobody | only(Text) | several

pub fn Reach.is_covered(self) -> Bool { self is not :nobody }

fn Reach.add(edit self, suite: Str) {
  match self {
    :nobody => self = :only(suite)
    :only(other) => if other != suite { self = :several }
    :several => {}
  }
}

pub spec fn is_reached(reach: Reach?) -> Bool { reach is some(:only(_) | :several) }

// A point is one suite's alone if it's reached, but not by another.
pub spec fn is_reached_by_another(reach: Reach?, suite: Str) -> Bool {
  reach is some(:several) or (reach is some(:only(other)) and other != suite)
}

// A point has an entry once any job has mentioned it.
pub type Coverage { pub readonly points: Map<Point, Reach> = Map() }

pub fn Coverage.new() -> Coverage { Coverage {} }

pub spec fn mentions(hits: [Hit], point: Point) -> Bool {
  any hit in hits { hit.point == point }
}

pub spec fn reaches(hits: [Hit], point: Point) -> Bool {
  any hit in hits { hit.point == point and hit.is_reached }
}

// Says what a point's entry has to be after a job of `suite` is merged.
pub spec fn is_merged(
  before: Reach?,
  after: Reach?,
  hits: [Hit],
  point: Point,
  suite: Str,
) -> Bool {
  if reaches(hits, point) {
    match before {
      none | some(:nobody) => after is some(:only(name)) and name == suite
      some(:only(other)) => if other == suite { after == before } else { after is some(:several) }
      some(:several) => after == before
    }
  } else if before is none and mentions(hits, point) {
    after is some(:nobody)
  } else {
    after == before
  }
}

pub fn Coverage.add(edit self, hits: [Hit], suite: Str) {
  claim every point: Point {
    is_merged((old @points).get(point), @points.get(point), hits, point, suite)
  }

  for at, hit in hits {
    invariant every point: Point {
      is_merged((old @points).get(point), @points.get(point), hits[..at], point, suite)
    }

    edit reach = @points.get_or_insert(hit.point, :nobody)
    if hit.is_reached { reach.add(suite) }
  }
}

// Says whether `union` is reached by just the suites that reach `a` or `b`.
pub spec fn is_union(union: Reach?, a: Reach?, b: Reach?) -> Bool {
  (union is none) == (a is none and b is none)
    and is_reached(union) == (is_reached(a) or is_reached(b))
    and every suite: Text {
      is_reached_by_another(union, suite)
        == (is_reached_by_another(a, suite) or is_reached_by_another(b, suite))
    }
}

// Adds all that was merged into `other`.
pub fn Coverage.add_all(edit self, other: Coverage) {
  claim every point: Point {
    is_union(@points.get(point), (old @points).get(point), other.points.get(point))
  }

  for point, theirs in other.points {
    edit reach = @points.get_or_insert(point, :nobody)
    match theirs {
      :nobody => {}
      :only(suite) => reach.add(suite)
      :several => reach = :several
    }
  }
}

// The rest of this file states the laws of merging one file's records, from any starting point.
// Only proofs and tests call these functions. merge_laws.stet swaps whole jobs, and keeps the order
// of each one's records. These add that any two records may be swapped, even within a job, and that
// one may be repeated.

// What one record says of the file, and the suite that it's from.
pub data SuiteHits { suite: Text, hits: List<Hit> }

fn with_hits(take coverage: Coverage, record: SuiteHits) -> Coverage {
  coverage.add(record.hits, record.suite)
  coverage
}

// Any order of records can be made from any other by swapping neighbors.
pub proof fn record_order_never_matters(start: Coverage, a: SuiteHits, b: SuiteHits, point: Point) {
  claim with_hits(with_hits(start, a), b).points.get(point)
    == with_hits(with_hits(start, b), a).points.get(point)
}

pub proof fn a_repeated_record_changes_nothing(start: Coverage, record: SuiteHits, point: Point) {
  claim with_hits(with_hits(start, record), record).points.get(point)
    == with_hits(start, record).points.get(point)
}

// No record undoes another's coverage, and none adds coverage that it doesn't have.
pub proof fn covered_only_if_reached(start: Coverage, record: SuiteHits, point: Point) {
  claim (with_hits(start, record).points.get(point) is some(:only(_) | :several))
    == (start.points.get(point) is some(:only(_) | :several) or reaches(record.hits, point))
}

// Once two suites have reached a point, neither has it to itself, whatever is merged later.
pub proof fn shared_code_is_credited_to_neither(
  start: Coverage,
  a: SuiteHits,
  b: SuiteHits,
  point: Point,
) {
  require a.suite != b.suite, reaches(a.hits, point), reaches(b.hits, point)

  claim with_hits(with_hits(start, a), b).points.get(point) is some(:several)
}

fn hits_of(suite: Str, lines: [(Int, Bool)]) -> SuiteHits {
  SuiteHits {
    suite,
    hits: lines.map(((number, is_reached)) => Hit { point: :line(number), is_reached }),
  }
}

test "a line is reached by nobody, by one suite or by several" {
  var coverage = Coverage.new()
  coverage = with_hits(coverage, hits_of("unit", [(1, true), (2, true), (3, false)]))
  coverage = with_hits(coverage, hits_of("unit", [(2, true)]))
  coverage = with_hits(coverage, hits_of("browser", [(1, true), (2, false)]))
  expect coverage.points.get(:line(1)) == :several
  expect coverage.points.get(:line(2)) == :only("unit")
  expect coverage.points.get(:line(3)) == :nobody
  expect coverage.points.get(:line(4)) is none
}

test "a line that one job lists twice is reached if either entry says so" {
  coverage =
    with_hits(Coverage.new(), hits_of("unit", [(1, true), (1, false), (2, false), (2, true)]))
  expect coverage.points.values() == [:only("unit"), :only("unit")]
}

fn any_hits() -> SuiteHits {
  hits_of(each("unit", "browser"), [(each(1, 2), each(false, true))])
}

test "jobs that were merged apart add up to the same as if they'd been merged together" {
  (a, b, c) = (any_hits(), any_hits(), any_hits())
  first = with_hits(Coverage.new(), a)
  rest = with_hits(with_hits(Coverage.new(), b), c)
  (start, other) = each((first, rest), (rest, first))

  var sum = copy start
  sum.add_all(other)
  expect sum == with_hits(with_hits(first, b), c)
}

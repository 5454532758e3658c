// What some of one file's records say between them.
import ./coverage { Coverage }
import ./lcov { Function, Record }

pub type MergedRecords {
  pub readonly has_any: Bool = false,  // a record may have no lines, so `coverage` can't tell
  pub readonly coverage: Coverage = Coverage.new(),
  pub readonly functions: Set<Function> = Set(),
}
  claim @has_any or (@coverage.points.is_empty() and @functions.is_empty())

pub fn MergedRecords.new() -> MergedRecords { MergedRecords {} }

pub fn MergedRecords.add(edit self, record: Record, suite: Str) {
  @has_any = true
  @coverage.add(record.hits, suite)
  @functions.extend(record.functions)
}

pub fn MergedRecords.add_all(edit self, other: MergedRecords) {
  @has_any = @has_any or other.has_any
  @coverage.add_all(other.coverage)
  @functions.add_all(other.functions)
}

// One source file, and what the jobs that loaded it have seen of it.
import ./coverage { Point, Reach, is_merged, is_union }
import ./lcov { Record }
import ./merged_records { MergedRecords }
import ./revision { Refusal, Unstamped }
import ./source { Source }
import ./versions { is_stamp, stamp_prefix }

// A file's records go on two piles. Those that have only another tool's version are held until
// every job is in, since a later one may give the file a different version. The rest count at once.
pub type Pile = counted | held

pub type MergedFile {
  pub readonly source: Source,
  pub readonly counted: MergedRecords = MergedRecords.new(),
  pub readonly held: MergedRecords = MergedRecords.new(),
  pub readonly foreign_versions: Set<Text> = Set(),
}
  // Nothing is ever merged from past the end of the file, which only another revision can have.
  claim every point, _ in @counted.coverage.points { point.line_number() <= @source.lines.size }
  claim every point, _ in @held.coverage.points { point.line_number() <= @source.lines.size }

pub fn MergedFile.new(take source: Source) -> MergedFile {
  claim not result.is_loaded() and result.source == old source
  claim not result.held.has_any and result.foreign_versions.is_empty()

  MergedFile { source }
}

pub fn MergedFile.is_loaded(self) -> Bool { @counted.has_any }

pub spec fn pile_of(record: Record) -> Pile {
  if record.versions.size > 0
      and every version in record.versions { not version.starts_with(stamp_prefix) } {
    :held
  } else {
    :counted
  }
}

pub spec fn MergedFile.has_records(self, pile: Pile) -> Bool {
  if pile is :held { @held.has_any } else { @counted.has_any }
}

pub spec fn MergedFile.reach(self, pile: Pile, point: Point) -> Reach? {
  if pile is :held { @held.coverage.points.get(point) } else { @counted.coverage.points.get(point) }
}

pub spec fn has_foreign_version(record: Record, version: Text) -> Bool {
  record.versions.has(version) and not version.starts_with(stamp_prefix)
}

// Merges or holds the record, or else returns why it was refused.
pub fn MergedFile.add(edit self, record: Record, suite: Str, unstamped: Unstamped) -> Refusal? {
  claim (result is none)
    == (revision.is_vouched_for(record, @source, unstamped) and revision.fits(record, @source))
  claim if result is not none { identical(self, old self) }
  claim if result is none {
    every pile: Pile {
      is_own = pile == pile_of(record)
      @has_records(pile) == ((old self).has_records(pile) or is_own) and every point: Point {
        (was, now) = ((old self).reach(pile, point), @reach(pile, point))
        if is_own { is_merged(was, now, record.hits, point, suite) } else { now == was }
      }
    }
  }

  claim every version: Text {
    @foreign_versions.has(version)
      == ((old @foreign_versions).has(version)
        or (result is none and has_foreign_version(record, version)))
  }

  // Unless the user vouches for it, no record gets in without its file's stamp.
  claim if result is none and unstamped is :leave_out { record.versions.has(@source.revision) }

  claim @source == old @source

  if revision.refusal(record, @source, unstamped) is some(refusal) { return refusal }

  @foreign_versions.extend(record.versions.filter(version => not is_stamp(version)))
  edit records = if revision.has_only_foreign_versions(record) { @held } else { @counted }
  records.add(record, suite)
  none
}

// Two versions are two revisions, and nothing says which of them is the current one.
pub fn MergedFile.is_disputed(self) -> Bool {
  claim result == @has_two_versions()

  @foreign_versions.size > 1
}

pub spec fn MergedFile.has_two_versions(self) -> Bool {
  any a in @foreign_versions {
    any b in @foreign_versions { a != b }
  }
}

// Says whether this is what `before` has to be once every job is in.
pub spec fn MergedFile.has_finished(self, before: MergedFile) -> Bool {
  @source == before.source
    and not @held.has_any
    and if before.has_two_versions() {
      identical(@counted, before.counted)
    } else {
      @counted.has_any == (before.counted.has_any or before.held.has_any) and every point: Point {
        is_union(@reach(:counted, point), before.reach(:counted, point), before.reach(:held, point))
      }
    }
}

// Merges the records that were held, or drops them if the file is disputed.
pub fn MergedFile.finish(edit self) {
  claim @has_finished(old self)

  held = replace(edit @held, MergedRecords.new())
  if not @is_disputed() { @counted.add_all(held) }
}

// Two records with different stamps are never both merged into a file, whatever the user vouches
// for. Nor are two with any different versions, if the user vouches for nothing.
pub fn revisions_never_meet(
  take file: MergedFile,
  a: Record,
  b: Record,
  unstamped: Unstamped,
) -> Bool {
  require a.versions.size > 0, b.versions.size > 0, a.versions[0] != b.versions[0]
  require unstamped is :leave_out or (is_stamp(a.versions[0]) and is_stamp(b.versions[0]))
  claim result

  is_first_refused = file.add(a, "first", unstamped) is not none
  is_second_refused = file.add(b, "second", unstamped) is not none
  is_first_refused or is_second_refused
}

// Nor does vouching for them combine two records that have only other tools' versions, if those
// differ: one is refused, or else neither counts.
pub fn foreign_versions_never_meet(start: MergedFile, a: Record, b: Record) -> ProofOnly<Bool> {
  require a.versions.size > 0, b.versions.size > 0, a.versions[0] != b.versions[0]
  require not revision.has_stamp(a), not revision.has_stamp(b)
  claim result

  var file = copy start
  is_first_refused = file.add(a, "first", :assume_current) is not none
  is_second_refused = file.add(b, "second", :assume_current) is not none
  file.finish()
  proof_only(is_first_refused or is_second_refused or identical(file.counted, start.counted))
}

// Returns who reaches each line, from the first. It's none for a line that doesn't count.
pub fn MergedFile.lines(self) -> List<Reach?> {
  claim result.size == @source.lines.size
  claim every at, line in @source.lines {
    if line.is_excluded {
      result[at] is none
    } else if @is_loaded() {
      result[at] == @counted.coverage.points.get(:line(at + 1))
    } else {
      if line.is_code() { result[at] is some(:nobody) } else { result[at] is none }
    }
  }

  List.filled_by(@source.lines.size, at => @line(at))
}

// The jobs say which lines count. If none loaded the file, every line of code does.
fn MergedFile.line(self, at: Int) -> Reach? {
  line = @source.lines[at]
  if line.is_excluded { return none }
  if @is_loaded() { return @counted.coverage.points.get(:line(at + 1)) }
  if line.is_code() { :nobody } else { none }
}

pub data BranchReach { line: Int, reach: Reach }

pub spec fn counts_branches_on(source: Source, line_number: Int) -> Bool {
  source.lines.get(line_number - 1) is some(line)
    and not line.is_excluded
    and not line.are_branches_excluded
}

// Returns the branches that count, by line.
pub fn MergedFile.branches(self) -> List<BranchReach> {
  claim every branch in result { counts_branches_on(@source, branch.line) }
  claim result.size == @counted.coverage.points.entry_list().count(entry => {
    entry.key is :branch(branch) and counts_branches_on(@source, branch.line)
  })

  claim result.count(branch => branch.reach is :nobody)
    == @counted.coverage.points.entry_list().count(entry => {
      entry.key is :branch(branch)
        and counts_branches_on(@source, branch.line)
        and entry.value is :nobody
    })

  // Each suite keeps just its own branches, even where several share a line.
  claim every wanted: BranchReach {
    result.count(branch => branch == wanted)
      == @counted.coverage.points.entry_list().count(entry => {
        entry.key is :branch(branch)
          and counts_branches_on(@source, branch.line)
          and BranchReach { line: branch.line, reach: entry.value } == wanted
      })
  }

  claim every point, reach in @counted.coverage.points {
    if point is :branch(branch) and counts_branches_on(@source, branch.line) {
      result.has(BranchReach { line: branch.line, reach })
    }
  }

  claim every i in 1..result.size { result[i - 1].line <= result[i].line }

  var branches = @counted.coverage.points.filter_map((point, reach) => {
    :branch(branch) = point else return none
    line = @source.lines[branch.line - 1]
    if line.is_excluded or line.are_branches_excluded { return none }
    BranchReach { line: branch.line, reach }
  })

  branches.sort_by_int(branch => branch.line)
  branches
}

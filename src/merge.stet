// Merges whole jobs into the project's source files, and keeps track of what it leaves out.
import ./coverage { Point, Reach, is_merged, is_reached, is_reached_by_another, mentions, reaches }
import ./job { Job }
import ./lcov { Record }
import ./locate { Locator, Place }
import ./merged_file { MergedFile, Pile, has_foreign_version, pile_of }
import ./omissions { Omission, Reason }
import ./revision { Unstamped }
import ./source { Source }

// A record that `file` holds, and how it's listed if that file turns out to be disputed.
data HeldRecord { file: Text, omission: Omission }

// Add each job, and then call `finish`.
pub type Merge {
  pub readonly files: Map<Text, MergedFile>,
  pub readonly jobs_by_suite: Map<Text, Set<Text>> = Map(),
  pub readonly omissions: Set<Omission> = Set(),
  locator: Locator,
  excluded: Set<Text>,
  unstamped: Unstamped,
  held: List<HeldRecord> = [],
}
  claim every path, file in @files { file.source.path == path }

// `locator` knows every file in the source folder. Of those, `sources` count, and the user has
// excluded `excluded`.
pub fn Merge.new(
  take locator: Locator,
  take sources: List<Source>,
  take excluded: Set<Text>,
  unstamped: Unstamped,
) -> Merge {
  // Every source file is there from the start, and so is reported even if no job loads it.
  claim every source in old sources { result.files.has(source.path) }
  claim every _, file in result.files { (old sources).has(file.source) and not file.is_loaded() }
  claim every _, file in result.files { not file.held.has_any and file.foreign_versions.is_empty() }

  // The claims below judge each record by these, so they have to be what the user asked for.
  claim identical(result.locator, old locator) and identical(result.excluded, old excluded)
  claim result.unstamped == unstamped

  var files = Map<Text, MergedFile>()
  for source in take sources { files.put(source.path, MergedFile(source)) }
  Merge { files, locator, excluded, unstamped }
}

pub fn Merge.add(edit self, job: Job) {
  claim @has_setup_of(old self)

  // Each file gains all that its own records say, and nothing from any other record.
  claim if job.places(old @locator) returns places {
    @has_merged(old self, job, job.records, places)
      and @has_noted_versions(old self, job.records, places)
  }

  // No record goes missing without being listed, and nothing drops off the list.
  claim if job.places(old @locator) returns places {
    every record in job.records {
      if (old self).leaves_out(record, places.get(record.path)) {
        @lists(job, record, would_miss(places.get(record.path)))
      }
    }
  }

  claim @keeps_lists_of(old self)

  // A record that's held is remembered, so that `finish` can list it.
  claim if job.places(old @locator) returns places {
    every record in job.records { @remembers(old self, job, record, places.get(record.path)) }
  }

  places = job.places(@locator)
  if job.own_omission(places) is some(omission) { @omissions.add(omission) }

  for done, record in job.records {
    invariant @has_setup_of(old self)
    invariant @keeps_lists_of(old self)
    invariant every each in job.records[..done] {
      @remembers(old self, job, each, places.get(each.path))
    }

    invariant every each in job.records[..done] {
      if (old self).leaves_out(each, places.get(each.path)) {
        @lists(job, each, would_miss(places.get(each.path)))
      }
    }

    invariant @has_merged(old self, job, job.records[..done], places)
    invariant @has_noted_versions(old self, job.records[..done], places)

    spec before = self
    @add_record(job, record, places[record.path])
    proof merges_one_more(old self, before, self, job, done, places)
  }
}

fn Merge.add_record(edit self, job: Job, record: Record, place: Place) {
  claim @has_setup_of(old self)
  claim @has_added(old self, job, record, place)
  claim @remembers(old self, job, record, place)
  claim every path: Text {
    every version: Text {
      @has_version(path, version)
        == ((old self).has_version(path, version)
          or ((old self).takes(record, place, path) and has_foreign_version(record, version)))
    }
  }

  // Just a record that's left out is listed.
  claim @keeps_lists_of(old self)
  claim if (old self).leaves_out(record, place) {
    @lists(job, record, would_miss(place))
  } else {
    @omissions == old @omissions
  }

  @jobs_by_suite.get_or_insert(job.suite_of(record), Set()).add(job.name)
  left_out_for = if place is :file(path) {
    @add_to_file(path, job, record)
  } else {
    Reason.of_place(place)
  }

  if left_out_for is some(reason) { @omissions.add(job.omission_of(record, reason)) }
}

fn Merge.add_to_file(edit self, path: Str, job: Job, record: Record) -> Reason? {
  if @excluded.has(path) { return none }
  edit file = @files.get(path) else return :not_source
  if file.add(record, job.suite_of(record), @unstamped) is some(refusal) {
    return Reason.of_refusal(refusal)
  }

  if revision.has_only_foreign_versions(record) {
    @held.push(HeldRecord { file: path, omission: job.omission_of(record, :other_revision) })
  }

  none
}

// Merges or lists each record that was held until every job was in.
pub fn Merge.finish(edit self) {
  claim every path: Text { @has_finished(old self, path) }

  // The list gains just the records that are dropped.
  claim every omission: Omission {
    @omissions.has(omission)
      == ((old @omissions).has(omission) or any held in old @held {
        held.omission == omission
          and (old @files).get(held.file) is some(file)
          and file.has_two_versions()
      })
  }

  for held in @held {
    if @files[held.file].is_disputed() { @omissions.add(held.omission) }
  }

  @held.clear()
  for _, edit file in @files { file.finish() }
}

// The rest of this file defines the terms of the claims above, and states the merge's laws.

// Says whether `record`, whose path leads to `place`, belongs in the file at `path` and is from
// that file's revision.
spec fn Merge.takes(self, record: Record, place: Place?, path: Str) -> Bool {
  place is some(:file(name))
    and name == path
    and not @excluded.has(path)
    and @files.get(path) is some(file)
    and revision.is_vouched_for(record, file.source, @unstamped)
    and revision.fits(record, file.source)
}

// Says whether `record` is neither counted nor of a file that the user excluded.
spec fn Merge.leaves_out(self, record: Record, place: Place?) -> Bool {
  not (place is some(:file(path)) and (@excluded.has(path) or @takes(record, place, path)))
}

// Leaving a record out is a problem if its file is or may be in the source folder.
spec fn would_miss(place: Place?) -> Bool { place is some(:uncertain | :file(_)) }

spec fn Merge.lists(self, job: Job, record: Record, is_problem: Bool) -> Bool {
  any omission in @omissions {
    omission.job == job.name
      and omission.path == record.path
      and omission.reason.is_problem == is_problem
  }
}

spec fn Merge.keeps_lists_of(self, before: Merge) -> Bool {
  (every omission in before.omissions { @omissions.has(omission) })
    and every held in before.held { @held.has(held) }
}

// Says whether `record` is ready to be listed as a problem, if it's one that `start` would hold.
spec fn Merge.remembers(self, start: Merge, job: Job, record: Record, place: Place?) -> Bool {
  if place is some(:file(path)) and start.takes(record, place, path) and pile_of(record) is :held {
    omission = Omission { reason: :other_revision, job: job.name, path: record.path }
    @held.has(HeldRecord { file: path, omission })
  }
}

spec fn Merge.reach(self, path: Str, pile: Pile, point: Point) -> Reach? {
  file = try @files.get(path)
  file.reach(pile, point)
}

spec fn Merge.has_records(self, path: Str, pile: Pile) -> Bool {
  @files.get(path) is some(file) and file.has_records(pile)
}

spec fn Merge.has_version(self, path: Str, version: Text) -> Bool {
  @files.get(path) is some(file) and file.foreign_versions.has(version)
}

// Says whether the two have the same source files, and would treat a record in the same way.
spec fn Merge.has_setup_of(self, other: Merge) -> Bool {
  identical(@locator, other.locator)
    and identical(@excluded, other.excluded)
    and @unstamped == other.unstamped
    and every path: Text { @files.get(path)?.source == other.files.get(path)?.source }
}

// Returns those of `records` that go on this pile of the file at `path`.
spec fn Merge.records_for(
  self,
  path: Str,
  pile: Pile,
  records: [Record],
  places: Map<Text, Place>,
) -> [Record] {
  records.filter(
    record => @takes(record, places.get(record.path), path) and pile_of(record) == pile
  )
}

// Says whether one of `records` that the file at `path` takes has this version of another tool's.
spec fn Merge.takes_version(
  self,
  path: Str,
  version: Text,
  records: [Record],
  places: Map<Text, Place>,
) -> Bool {
  any record in records {
    @takes(record, places.get(record.path), path) and has_foreign_version(record, version)
  }
}

// Says what a point's entry has to be after these records of `job` are merged.
spec fn has_gained(
  before: Reach?,
  after: Reach?,
  point: Point,
  job: Job,
  records: [Record],
) -> Bool {
  (after is not none)
      == (before is not none or any record in records { mentions(record.hits, point) })
    and is_reached(after)
      == (is_reached(before) or any record in records { reaches(record.hits, point) })
    and every suite: Text {
      is_reached_by_another(after, suite)
        == (is_reached_by_another(before, suite) or any record in records {
          reaches(record.hits, point) and job.suite_of(record) != suite
        })
    }
}

// Says whether this is what `start` has to be after these records of `job` are merged.
spec fn Merge.has_merged(
  self,
  start: Merge,
  job: Job,
  records: [Record],
  places: Map<Text, Place>,
) -> Bool {
  every path: Text {
    every pile: Pile {
      own = start.records_for(path, pile, records, places)
      @has_records(path, pile) == (start.has_records(path, pile) or own.size > 0)
        and every point: Point {
          has_gained(start.reach(path, pile, point), @reach(path, pile, point), point, job, own)
        }
    }
  }
}

// Says the same of one record.
spec fn Merge.has_added(self, before: Merge, job: Job, record: Record, place: Place?) -> Bool {
  every path: Text {
    every pile: Pile {
      is_taken = before.takes(record, place, path) and pile_of(record) == pile
      @has_records(path, pile) == (before.has_records(path, pile) or is_taken)
        and every point: Point {
          (was, now) = (before.reach(path, pile, point), @reach(path, pile, point))
          if is_taken {
            is_merged(was, now, record.hits, point, job.suite_of(record))
          } else {
            now == was
          }
        }
    }
  }
}

// Says whether each file has gained just the versions that its own records give it.
spec fn Merge.has_noted_versions(
  self,
  start: Merge,
  records: [Record],
  places: Map<Text, Place>,
) -> Bool {
  every path: Text {
    every version: Text {
      @has_version(path, version)
        == (start.has_version(path, version) or start.takes_version(path, version, records, places))
    }
  }
}

spec fn Merge.has_finished(self, before: Merge, path: Str) -> Bool {
  match before.files.get(path) {
    some(was) => @files.get(path) is some(file) and file.has_finished(was)
    none => not @files.has(path)
  }
}

proof fn merges_one_more(
  start: Merge,
  before: Merge,
  after: Merge,
  job: Job,
  done: Int,
  places: Map<Text, Place>,
) {
  require 0 <= done < job.records.size, before.has_setup_of(start)
  require before.has_merged(start, job, job.records[..done], places)
  require after.has_added(before, job, job.records[done], places.get(job.records[done].path))
  claim after.has_merged(start, job, job.records[..done + 1], places)

  record = job.records[done]
  place = places.get(record.path)
  prove every path: Text {
    before.takes(record, place, path) == start.takes(record, place, path)
  }

  prove every path: Text {
    every point: Point {
      if start.takes(record, place, path) {
        has_gained(
          start.reach(path, pile_of(record), point),
          after.reach(path, pile_of(record), point),
          point,
          job,
          start.records_for(path, pile_of(record), job.records[..done], places) + [record],
        )
      }
    }
  }
}

// What a job adds to a file doesn't depend on the jobs that came before it.
fn with_job(start: Merge, take merge: Merge, job: Job, path: Str, point: Point) -> Merge {
  proved require merge.has_setup_of(start)
  claim result.has_setup_of(start)
  claim if job.places(start.locator) returns places {
    every pile: Pile {
      own = start.records_for(path, pile, job.records, places)
      (was, now) = ((old merge).reach(path, pile, point), result.reach(path, pile, point))
      result.has_records(path, pile) == ((old merge).has_records(path, pile) or own.size > 0)
        and has_gained(was, now, point, job, own)
    }
  }

  claim if job.places(start.locator) returns places {
    every version: Text {
      result.has_version(path, version)
        == ((old merge).has_version(path, version)
          or start.takes_version(path, version, job.records, places))
    }
  }

  prove every places: Map<Text, Place> {
    every pile: Pile {
      merge.records_for(path, pile, job.records, places)
        == start.records_for(path, pile, job.records, places)
    }
  } by {
    takes_the_same(merge, start, path, job.records, places)
  }

  merge.add(job)
  merge
}

proof fn is_known_by_its_suites(a: Reach?, b: Reach?) {
  require (a is none) == (b is none), is_reached(a) == is_reached(b)
  require every suite: Text {
    is_reached_by_another(a, suite) == is_reached_by_another(b, suite)
  }

  claim a == b

  if a is some(:only(suite)) { prove not is_reached_by_another(a, suite) }
  if b is some(:only(suite)) { prove not is_reached_by_another(b, suite) }
}

proof fn takes_the_same(
  a: Merge,
  b: Merge,
  path: Str,
  records: [Record],
  places: Map<Text, Place>,
) {
  require a.has_setup_of(b)
  claim every pile: Pile {
    a.records_for(path, pile, records, places) == b.records_for(path, pile, records, places)
  }

  prove a.files.get(path)?.source == b.files.get(path)?.source
  prove every record in records {
    a.takes(record, places.get(record.path), path) == b.takes(record, places.get(record.path), path)
  }
}

proof fn finishes_the_same(
  a: Merge,
  b: Merge,
  a_after: Merge,
  b_after: Merge,
  path: Str,
  point: Point,
) {
  require a_after.has_finished(a, path), b_after.has_finished(b, path)
  require a.files.has(path) == b.files.has(path)
  require every pile: Pile { a.has_records(path, pile) == b.has_records(path, pile) }
  require every pile: Pile { a.reach(path, pile, point) == b.reach(path, pile, point) }
  require every version: Text { a.has_version(path, version) == b.has_version(path, version) }
  claim a_after.has_records(path, :counted) == b_after.has_records(path, :counted)
  claim a_after.reach(path, :counted, point) == b_after.reach(path, :counted, point)

  if a.files.get(path) is some(first) and b.files.get(path) is some(second) {
    prove first.has_two_versions() == second.has_two_versions()
    prove a.reach(path, :held, point) == b.reach(path, :held, point)
    prove a.reach(path, :counted, point) == b.reach(path, :counted, point)
    is_known_by_its_suites(
      a_after.reach(path, :counted, point),
      b_after.reach(path, :counted, point),
    )
  }
}

// Any order of jobs can be made from any other by swapping neighbors.
pub fn order_never_matters(
  start: Merge,
  a: Job,
  b: Job,
  path: Str,
  point: Point,
) -> ProofOnly<Bool> {
  claim result

  _ = (a.places(start.locator), b.places(start.locator))
  var forward = with_job(start, with_job(start, start, a, path, point), b, path, point)
  var backward = with_job(start, with_job(start, start, b, path, point), a, path, point)
  prove every pile: Pile {
    forward.reach(path, pile, point) == backward.reach(path, pile, point)
  } by {
    is_known_by_its_suites(forward.reach(path, pile, point), backward.reach(path, pile, point))
  }

  spec first = forward
  spec second = backward
  forward.finish()
  backward.finish()
  proof finishes_the_same(first, second, forward, backward, path, point)
  proof_only(
    forward.has_records(path, :counted) == backward.has_records(path, :counted)
      and forward.reach(path, :counted, point) == backward.reach(path, :counted, point)
  )
}

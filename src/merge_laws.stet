// The law that the order of the jobs never matters, with its lemmas, and the lemma that `Merge.add`
// needs. coverage.stet has the laws for one file's records. The command calls none of this.
part of merge

// Swapping two whole jobs changes nothing about who reaches a point, even though their paths have
// to be placed, and their records may be refused or held. Any order of jobs can be made from any
// other by swapping neighbors.
pub fn order_never_matters(
  start: Merge,
  a: Job,
  b: Job,
  path: Str,
  point: Point,
) -> ProofOnly<Bool> {
  claim result

  _ = (a.places(start.locator), b.places(start.locator))
  var forward = with_job(start, with_job(start, start, a, path, point), b, path, point)
  var backward = with_job(start, with_job(start, start, b, path, point), a, path, point)
  prove every pile: Pile {
    forward.reach(path, pile, point) == backward.reach(path, pile, point)
  } by {
    same_suites_mean_same_reach(forward.reach(path, pile, point), backward.reach(path, pile, point))
  }

  spec first = forward
  spec second = backward
  forward.finish()
  backward.finish()
  proof same_piles_finish_alike(first, second, forward, backward, path, point)
  proof_only(
    forward.has_records(path, :counted) == backward.has_records(path, :counted)
      and forward.reach(path, :counted, point) == backward.reach(path, :counted, point)
  )
}

// Adds a job, and claims that what it gives a file can be told from `start`. So that doesn't depend
// on the jobs that came in between.
fn with_job(start: Merge, take merge: Merge, job: Job, path: Str, point: Point) -> Merge {
  proved require merge.has_setup_of(start)
  claim result.has_setup_of(start)
  claim if job.places(start.locator) returns places {
    every pile: Pile {
      own = start.records_for(path, pile, job.records, places)
      (was, now) = ((old merge).reach(path, pile, point), result.reach(path, pile, point))
      result.has_records(path, pile) == ((old merge).has_records(path, pile) or own.size > 0)
        and has_gained(was, now, point, job, own)
    }
  }

  claim if job.places(start.locator) returns places {
    every version: Text {
      result.has_version(path, version)
        == ((old merge).has_version(path, version)
          or start.takes_version(path, version, job.records, places))
    }
  }

  prove every places: Map<Text, Place> {
    every pile: Pile {
      merge.records_for(path, pile, job.records, places)
        == start.records_for(path, pile, job.records, places)
    }
  } by {
    same_setup_takes_same_records(merge, start, path, job.records, places)
  }

  merge.add(job)
  merge
}

// Lets `with_job` judge a job's records by the merge's starting point.
proof fn same_setup_takes_same_records(
  a: Merge,
  b: Merge,
  path: Str,
  records: [Record],
  places: Map<Text, Place>,
) {
  require a.has_setup_of(b)
  claim every pile: Pile {
    a.records_for(path, pile, records, places) == b.records_for(path, pile, records, places)
  }

  prove a.files.get(path)?.source == b.files.get(path)?.source
  prove every record in records {
    a.takes(record, places.get(record.path), path) == b.takes(record, places.get(record.path), path)
  }
}

// The claims on merging say only who reaches a point. This shows that there's no more to a Reach.
proof fn same_suites_mean_same_reach(a: Reach?, b: Reach?) {
  require (a is none) == (b is none), is_reached(a) == is_reached(b)
  require every suite: Text {
    is_reached_by_another(a, suite) == is_reached_by_another(b, suite)
  }

  claim a == b

  if a is some(:only(suite)) { prove not is_reached_by_another(a, suite) }
  if b is some(:only(suite)) { prove not is_reached_by_another(b, suite) }
}

// Carries the two orders' agreement on a point through `Merge.finish`.
proof fn same_piles_finish_alike(
  a: Merge,
  b: Merge,
  a_after: Merge,
  b_after: Merge,
  path: Str,
  point: Point,
) {
  require a_after.has_finished(a, path), b_after.has_finished(b, path)
  require a.files.has(path) == b.files.has(path)
  require every pile: Pile { a.has_records(path, pile) == b.has_records(path, pile) }
  require every pile: Pile { a.reach(path, pile, point) == b.reach(path, pile, point) }
  require every version: Text { a.has_version(path, version) == b.has_version(path, version) }
  claim a_after.has_records(path, :counted) == b_after.has_records(path, :counted)
  claim a_after.reach(path, :counted, point) == b_after.reach(path, :counted, point)

  if a.files.get(path) is some(first) and b.files.get(path) is some(second) {
    prove first.has_two_versions() == second.has_two_versions()
    prove a.reach(path, :held, point) == b.reach(path, :held, point)
    prove a.reach(path, :counted, point) == b.reach(path, :counted, point)
    same_suites_mean_same_reach(
      a_after.reach(path, :counted, point),
      b_after.reach(path, :counted, point),
    )
  }
}

// Keeps the invariant of the loop in `Merge.add`: if the first `done` records are merged and the
// next is added, then one more is merged.
proof fn added_record_extends_merge(
  start: Merge,
  before: Merge,
  after: Merge,
  job: Job,
  done: Int,
  places: Map<Text, Place>,
) {
  require 0 <= done < job.records.size, before.has_setup_of(start)
  require before.has_merged(start, job, job.records[..done], places)
  require after.has_added(before, job, job.records[done], places.get(job.records[done].path))
  claim after.has_merged(start, job, job.records[..done + 1], places)

  record = job.records[done]
  place = places.get(record.path)
  prove every path: Text {
    before.takes(record, place, path) == start.takes(record, place, path)
  }

  prove every path: Text {
    every point: Point {
      if start.takes(record, place, path) {
        has_gained(
          start.reach(path, pile_of(record), point),
          after.reach(path, pile_of(record), point),
          point,
          job,
          start.records_for(path, pile_of(record), job.records[..done], places) + [record],
        )
      }
    }
  }
}

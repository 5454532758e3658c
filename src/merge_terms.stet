// The terms of the claims in merge.stet. None of this is built into the program.
part of merge

// Says whether `record`, whose path leads to `place`, belongs in the file at `path` and is from
// that file's revision.
spec fn Merge.takes(self, record: Record, place: Place?, path: Str) -> Bool {
  place is some(:file(name))
    and name == path
    and not @excluded.has(path)
    and @files.get(path) is some(file)
    and revision.is_vouched_for(record, file.source, @unstamped)
    and revision.fits(record, file.source)
}

// Says whether `record` is neither counted nor of a file that the user excluded.
spec fn Merge.leaves_out(self, record: Record, place: Place?) -> Bool {
  not (place is some(:file(path)) and (@excluded.has(path) or @takes(record, place, path)))
}

// Leaving a record out is a problem if its file is or may be in the source folder.
spec fn would_miss(place: Place?) -> Bool { place is some(:uncertain | :file(_)) }

spec fn Merge.lists(self, job: Job, record: Record, is_problem: Bool) -> Bool {
  any omission in @omissions {
    omission.job == job.name
      and omission.path == record.path
      and omission.reason.is_problem == is_problem
  }
}

spec fn Merge.keeps_lists_of(self, before: Merge) -> Bool {
  (every omission in before.omissions { @omissions.has(omission) })
    and every held in before.held { @held.has(held) }
}

// Says whether `record` is ready to be listed as a problem, if it's one that `start` would hold.
spec fn Merge.remembers(self, start: Merge, job: Job, record: Record, place: Place?) -> Bool {
  if place is some(:file(path)) and start.takes(record, place, path) and pile_of(record) is :held {
    omission = Omission { reason: :other_revision, job: job.name, path: record.path }
    @held.has(HeldRecord { file: path, omission })
  }
}

spec fn Merge.reach(self, path: Str, pile: Pile, point: Point) -> Reach? {
  file = try @files.get(path)
  file.reach(pile, point)
}

spec fn Merge.has_records(self, path: Str, pile: Pile) -> Bool {
  @files.get(path) is some(file) and file.has_records(pile)
}

spec fn Merge.has_version(self, path: Str, version: Text) -> Bool {
  @files.get(path) is some(file) and file.foreign_versions.has(version)
}

// Says whether the two have the same source files, and would treat a record in the same way.
spec fn Merge.has_setup_of(self, other: Merge) -> Bool {
  identical(@locator, other.locator)
    and identical(@excluded, other.excluded)
    and @unstamped == other.unstamped
    and every path: Text { @files.get(path)?.source == other.files.get(path)?.source }
}

// Returns those of `records` that go on this pile of the file at `path`.
spec fn Merge.records_for(
  self,
  path: Str,
  pile: Pile,
  records: [Record],
  places: Map<Text, Place>,
) -> [Record] {
  records.filter(
    record => @takes(record, places.get(record.path), path) and pile_of(record) == pile
  )
}

// Says whether one of `records` that the file at `path` takes has this version of another tool's.
spec fn Merge.takes_version(
  self,
  path: Str,
  version: Text,
  records: [Record],
  places: Map<Text, Place>,
) -> Bool {
  any record in records {
    @takes(record, places.get(record.path), path) and has_foreign_version(record, version)
  }
}

// Says what a point's entry has to be after these records of `job` are merged.
spec fn has_gained(
  before: Reach?,
  after: Reach?,
  point: Point,
  job: Job,
  records: [Record],
) -> Bool {
  (after is not none)
      == (before is not none or any record in records { mentions(record.hits, point) })
    and is_reached(after)
      == (is_reached(before) or any record in records { reaches(record.hits, point) })
    and every suite: Text {
      is_reached_by_another(after, suite)
        == (is_reached_by_another(before, suite) or any record in records {
          reaches(record.hits, point) and job.suite_of(record) != suite
        })
    }
}

// Says whether this is what `start` has to be after these records of `job` are merged.
spec fn Merge.has_merged(
  self,
  start: Merge,
  job: Job,
  records: [Record],
  places: Map<Text, Place>,
) -> Bool {
  every path: Text {
    every pile: Pile {
      own = start.records_for(path, pile, records, places)
      @has_records(path, pile) == (start.has_records(path, pile) or own.size > 0)
        and every point: Point {
          has_gained(start.reach(path, pile, point), @reach(path, pile, point), point, job, own)
        }
    }
  }
}

// Says the same of one record.
spec fn Merge.has_added(self, before: Merge, job: Job, record: Record, place: Place?) -> Bool {
  every path: Text {
    every pile: Pile {
      is_taken = before.takes(record, place, path) and pile_of(record) == pile
      @has_records(path, pile) == (before.has_records(path, pile) or is_taken)
        and every point: Point {
          (was, now) = (before.reach(path, pile, point), @reach(path, pile, point))
          if is_taken {
            is_merged(was, now, record.hits, point, job.suite_of(record))
          } else {
            now == was
          }
        }
    }
  }
}

// Says whether each file has gained just the versions that its own records give it.
spec fn Merge.has_noted_versions(
  self,
  start: Merge,
  records: [Record],
  places: Map<Text, Place>,
) -> Bool {
  every path: Text {
    every version: Text {
      @has_version(path, version)
        == (start.has_version(path, version) or start.takes_version(path, version, records, places))
    }
  }
}

spec fn Merge.has_finished(self, before: Merge, path: Str) -> Bool {
  match before.files.get(path) {
    some(was) => @files.get(path) is some(file) and file.has_finished(was)
    none => not @files.has(path)
  }
}

// Writes into a job's records which revision of each file the job tested. This has to run in the
// job itself, while the source folder is still as the tests saw it.
import ./job { Job }
import ./lcov { Header, Record }
import ./locate { Locator, Place }
import ./omissions { Omission, Reason }
import ./revision
import ./source { Source }
import ./versions { is_stamp, stamp_prefix }

pub data Stamped { tracefile: List<u8> = [], omissions: List<Omission> = [] }

// `job` was parsed from `tracefile`. Each record's path becomes its path in the source folder, and
// a record that can't be stamped is left out.
pub fn stamp_job<E>(
  job: Job,
  tracefile: [u8],
  locator: Locator,
  read_source: fn(Str) -> Source fails E,
) -> Stamped {
  // Whatever is written is one of the job's records, under its own file's path, and its new version
  // neither replaces a stamp nor hides that the job has two revisions of that file.
  claim before lcov.write(_, header, original) {
    if job.places(locator) returns places {
      any record in job.records {
        0 <= record.start <= record.end <= tracefile.size
          and original == tracefile[record.start..record.end]
          and places.get(record.path) is some(:file(path))
          and path == header.path
          and is_honest(header.version, record, job.records, places)
      }
    }
  }

  // Each record is either written or listed.
  claim if succeeds {
    lcov.write.calls.size + result.omissions.count(each => each.reason is not :no_source_file)
      == job.records.size
  }

  places = job.places(locator)
  versions = versions_by_place(job.records, places)
  var stamped = Stamped {}
  if job.own_omission(places) is some(omission) { stamped.omissions.push(omission) }

  // A source file is kept from its first record to its last.
  var sources = Map<Text, Source>(), last_records = Map<Place, Int>()
  for at, record in job.records { last_records[places[record.path]] = at }

  for at, record in job.records {
    invariant lcov.write.calls.size
        + stamped.omissions.count(each => each.reason is not :no_source_file)
      == at

    place = places[record.path]
    left_out_for: Reason? = if place is :file(path) {
      source = sources.swap_remove(path) else read_source(path)
      is_current = can_stamp(record, source, versions[place])
      if is_current {
        header = Header { suite: job.suite else record.suite, path, version: source.revision }
        lcov.write(edit stamped.tracefile, header, tracefile[record.start..record.end])
      }

      if at < last_records[place] { sources[path] = source }
      if is_current { none } else { :other_revision }
    } else {
      Reason.of_place(place)
    }

    if left_out_for is some(reason) { stamped.omissions.push(job.omission_of(record, reason)) }
  }

  stamped
}

// Says whether `stamp` may stand for every version that `records` give the file of `record`.
spec fn is_honest(stamp: Str, record: Record, records: [Record], places: Map<Text, Place>) -> Bool {
  place = places.get(record.path)
  every version: Text {
    if gives_version(records, places, place, version) {
      (version == stamp or not version.starts_with(stamp_prefix)) and every other: Text {
        other == version or not gives_version(records, places, place, other)
      }
    }
  }
}

spec fn gives_version(
  records: [Record],
  places: Map<Text, Place>,
  place: Place?,
  version: Text,
) -> Bool {
  any record in records {
    places.get(record.path) == place and record.versions.has(version)
  }
}

fn versions_by_place(records: [Record], places: Map<Text, Place>) -> Map<Place, Set<Text>> {
  claim every place: Place {
    every version: Text {
      (result.get(place)?.has(version) == true) == gives_version(records, places, place, version)
    }
  }

  var versions = Map<Place, Set<Text>>()
  for at, record in records {
    invariant every place: Place {
      every version: Text {
        (versions.get(place)?.has(version) == true)
          == gives_version(records[..at], places, place, version)
      }
    }

    versions.get_or_insert(places[record.path], Set()).extend(record.versions)
  }

  versions
}

// `versions` has all that the job's records call this file. A stamp may replace another tool's
// version, but it mustn't hide that two differ, or make an old stamp look new.
fn can_stamp(record: Record, source: Source, versions: Set<Text>) -> Bool {
  claim result
    == (revision.fits(record, source) and every version in versions {
      (version == source.revision or not version.starts_with(stamp_prefix))
        and every other in versions { other == version }
    })

  versions.size <= 1
    and versions.all(version => version == source.revision or not is_stamp(version))
    and revision.fits(record, source)
}

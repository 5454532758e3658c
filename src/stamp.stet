// Writes into a job's records which revision of each file the job tested. This has to run in the
// job itself, while the source folder is still as the tests saw it.
import ./lcov { Header, Record }
import ./locate { Locator, Place }
import ./merge { Job }
import ./omissions { Omission, Reason }
import ./revision
import ./source { Source, revision_prefix }

pub data Stamped { tracefile: List<u8> = [], omissions: List<Omission> = [] }

// `job` was parsed from `tracefile`. Each record's path becomes its path in the source folder, and
// a record that can't be stamped is left out.
pub fn stamp_job<E>(
  job: Job,
  tracefile: [u8],
  locator: Locator,
  read_source: fn(Str) -> Source fails E,
) -> Stamped {
  places = locator.places(job.records.map(record => record.path))
  versions = versions_by_place(job.records, places)
  var stamped = Stamped {}
  if places.all((_, place) => place is :elsewhere) {
    stamped.omissions.push(Omission { reason: :no_source_file, job: job.name, path: "" })
  }

  for record in job.records {
    place = places[record.path]
    left_out_for: Reason? = match place {
      :file(path) => {
        source = read_source(path)
        if can_stamp(record, source, versions[place]) {
          header = Header { suite: job.suite else record.suite, path, version: source.revision }
          lcov.write(edit stamped.tracefile, header, tracefile[record.start..record.end])
          none
        } else {
          :other_revision
        }
      }
      :elsewhere => :elsewhere
      :uncertain => :uncertain
    }

    if left_out_for is some(reason) {
      stamped.omissions.push(Omission { reason, job: job.name, path: record.path })
    }
  }

  stamped
}

fn versions_by_place(records: [Record], places: Map<Text, Place>) -> Map<Place, Set<Text>> {
  var versions = Map<Place, Set<Text>>()
  for record in records {
    versions.get_or_insert(places[record.path], Set()).extend(record.versions)
  }

  versions
}

// `versions` has all that the job's records call this file. A stamp may replace another tool's
// version, but it mustn't hide that two differ, or make an old stamp look new.
fn can_stamp(record: Record, source: Source, versions: Set<Text>) -> Bool {
  versions.size <= 1
    and versions.all(
      version => version == source.revision or not version.starts_with(revision_prefix)
    )
    and revision.fits(record, source)
}

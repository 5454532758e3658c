// One test job: the records of its tracefile, and what `stamp` and the merge both ask about them.
import ./file_paths { NormalPath }
import ./lcov { Record }
import ./locate { Locator, Place }
import ./omissions { Omission, Reason }
import ./revision
import ./versions { stamp_prefix }
import ./vote { Ties, is_tied }

pub data Job {
  name: Text,    // the path of its tracefile
  suite: Text?,  // if the user chose one
  records: List<Record>,
  unlisted: Set<Text> = Set(),  // the hidden and ignored files that its paths end in
}

// Two jobs are only ever one suite because someone gave them the same name.
pub fn Job.suite_of(self, record: Record) -> Text { @suite else record.suite else @name }

// Returns where each record's path leads, by its spelling.
pub fn Job.places(self, locator: Locator) -> Map<Text, Place> {
  // If any record has no stamp, then a tie leads no path to a file, unless the user mapped it.
  spec paths = locate.paths_of(@records.map(record => record.path))
  spec lacks_a_stamp = any record in @records {
    every version in record.versions { not version.starts_with(stamp_prefix) }
  }

  claim if lacks_a_stamp
      and not locator.has_mapped_top(paths)
      and locator.ballots(paths) returns ballots {
    if is_tied(ballots) {
      every record in @records {
        locator.is_mapped(NormalPath(record.path)) or result.get(record.path) is not some(:file(_))
      }
    }
  }

  ties: Ties = if @records.all(record => revision.has_stamp(record)) {
    :prefer_outer
  } else {
    :refuse
  }

  locator.places(@records.map(record => record.path), @unlisted, ties)
}

pub fn Job.omission_of(self, record: Record, reason: Reason) -> Omission {
  Omission { reason, job: @name, path: record.path }
}

// Returns how the whole job is listed, if none of its paths may be a source file's.
pub fn Job.own_omission(self, places: Map<Text, Place>) -> Omission? {
  if places.any((_, place) => place is not :elsewhere) { return none }
  Omission { reason: :no_source_file, job: @name, path: "" }
}

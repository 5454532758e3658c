// The records that weren't counted, and why.
import ./locate { Place }
import ./revision { Refusal }

// A problem means that the report may be missing real coverage.
pub table Reason  | is_problem: Bool | heading: Str {
  other_revision  | true             | "records from another revision of the file"
  unknown_version | true             | "records with a VER line that isn't a stamp (stamp them in their job, or pass --assume-current)"
  unstamped       | true             | "records with no stamp (stamp them in their job, or pass --assume-current)"
  uncertain       | true             | "records whose source file is uncertain (say where they belong with --map)"
  no_source_file  | true             | "jobs that name no source file (check --source and --map)"
  not_source      | true             | "records of files in no known language (count them with --include, or drop them with --exclude)"
  elsewhere       | false            | "records of files that aren't in the source folder, or are hidden or ignored"
}

pub fn Reason.of_refusal(refusal: Refusal) -> Reason {
  match refusal {
    :other_revision => :other_revision
    :unknown_version => :unknown_version
    :unstamped => :unstamped
  }
}

// Returns none if the place is a file.
pub fn Reason.of_place(place: Place) -> Reason? {
  match place {
    :file(_) => none
    :elsewhere => :elsewhere
    :uncertain => :uncertain
  }
}

// `path` is as the job spelled it, and is empty if the whole job is meant.
pub data Omission { reason: Reason, job: Text, path: Text }

// Merges whole jobs into the project's source files, and keeps track of what it leaves out.
import ./lcov { Record }
import ./locate { Locator }
import ./merged_file { MergedFile }
import ./omissions { Omission, Reason }
import ./revision { Unstamped }
import ./source { Source }

pub data Job {
  name: Text,    // the path of its tracefile
  suite: Text?,  // if the user chose one
  records: List<Record>,
}

// Two jobs are only ever one suite because someone gave them the same name.
fn Job.suite_of(self, record: Record) -> Text { @suite else record.suite else @name }

pub type Merge {
  pub readonly files: Map<Text, MergedFile>,
  pub readonly jobs_by_suite: Map<Text, Set<Text>> = Map(),
  pub readonly omissions: Set<Omission> = Set(),
  locator: Locator,
  excluded: Set<Text>,
  unstamped: Unstamped,
}

// `locator` knows every file in the source folder. Of those, `sources` count, and the user has
// excluded `excluded`.
pub fn Merge.new(
  take locator: Locator,
  take sources: List<Source>,
  take excluded: Set<Text>,
  unstamped: Unstamped,
) -> Merge {
  var files = Map<Text, MergedFile>()
  for source in take sources { files.put(source.path, MergedFile(source)) }
  Merge { files, locator, excluded, unstamped }
}

pub fn Merge.add(edit self, job: Job) {
  places = @locator.places(job.records.map(record => record.path))
  if places.all((_, place) => place is :elsewhere) {
    @omissions.add(Omission { reason: :no_source_file, job: job.name, path: "" })
  }

  for record in job.records {
    suite = job.suite_of(record)
    @jobs_by_suite.get_or_insert(suite, Set()).add(job.name)
    left_out_for: Reason? = match places[record.path] {
      :file(path) => @add_record(path, record, suite)
      :elsewhere => :elsewhere
      :uncertain => :uncertain
    }

    if left_out_for is some(reason) {
      @omissions.add(Omission { reason, job: job.name, path: record.path })
    }
  }
}

fn Merge.add_record(edit self, path: Str, record: Record, suite: Str) -> Reason? {
  if @excluded.has(path) { return none }
  edit file = @files.get(path) else return :not_source
  file.add(record, suite, @unstamped).map(refusal => Reason.of(refusal))
}

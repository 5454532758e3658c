import ./samples { record_text }

fn current(path: Str) -> Source { Source(path, "a;\nb;\n") }

fn stamp_text(tracefile: Str, suite: Text? = none) -> Stamped {
  job = Job { name: "job", suite, records: lcov.parse(tracefile) }
  stamp_job(job, tracefile, Locator(["src/a.c"], []), path => current(path))
}

fn reasons(tracefile: Str) -> List<Reason> {
  stamped = stamp_text(tracefile)
  expect stamped.tracefile.is_empty()
  stamped.omissions.map(omission => omission.reason)
}

test "a stamp changes only the record's suite, path and version" {
  before = "TN:unit\r\nSF:/ci/src/a.c\r\nVER:r12\r\nDA:1,70\r\nLF:1\r\nend_of_record"
  after = "SF:src/a.c\nVER:{current("").revision}\nDA:1,70\nLF:1\nend_of_record\n"
  expect stamp_text(before) == Stamped { tracefile: copy "TN:unit\n{after}".bytes }
  expect stamp_text(before, "slow").tracefile == "TN:slow\n{after}"
  expect stamp_text("TN:\n{after}").tracefile == "TN:\n{after}"
}

test "a record that shows another revision isn't stamped" {
  expect reasons(record_text("src/a.c", each("VER:sha256:00", "DA:3,1", "DA:1,1,abc")))
    == [:other_revision]
  expect reasons(record_text("src/a.c", "VER:r1") + record_text("./src/a.c", "VER:r2"))
    == [:other_revision, :other_revision]
}

test "a record of no source file isn't stamped" {
  expect reasons(record_text("/usr/stdio.h", "DA:1,1")) == [:no_source_file, :elsewhere]
  expect reasons(record_text("/1/src/a.c", "DA:1,1") + record_text("/2/src/a.c", "DA:1,1"))
    == [:uncertain, :uncertain]
}

fn files_read(tracefile: Str) -> List<Text> {
  var paths = List<Text>()
  job = Job { name: "job", suite: none, records: lcov.parse(tracefile) }
  _ = stamp_job(job, tracefile, Locator(["a.c", "src/b.c"], []), path => {
    paths.push(path)
    current(path)
  })

  paths
}

test "a file with a record for each of many tests is read once" {
  expect files_read(record_text("a.c", "DA:1,1").repeat(3)) == ["a.c"]
}

type Version = current | older | foreign | other_foreign

fn Version.text(self) -> Text {
  match self {
    :current => current("").revision
    :older => Source("", "a;\nc;\n").revision
    :foreign => "r1"
    :other_foreign => "r2"
  }
}

data Sample { is_first_file: Bool, versions: List<Version>, hits: List<(Bool, Bool)> }

fn Sample.path(self) -> Text {
  if @is_first_file { "a.c" } else { "src/b.c" }
}

fn Sample.text(self, prefix: Str, versions: [Version]) -> Text {
  entries = @hits.map(((is_branch, is_reached)) => {
    count = if is_reached { 3 } else { 0 }
    if is_branch { "BRDA:2,0,0,{count}" } else { "FN:1,f FNDA:{count},f DA:1,{count}" }
  })

  // A VER line may come anywhere in its record.
  record_text("{prefix}{@path()}", (entries + versions.map(each => "VER:{each.text()}")).join(" "))
}

fn contents_of(tracefile: [u8]) -> List<Record> {
  lcov.parse(tracefile).map(record => Record { ..record, start: 0, end: 0 })
}

test "a stamped tracefile reads back as just the records that may be current" (
  samples: List<Sample>,
) {
  tracefile = samples.map(sample => sample.text("/ci/", sample.versions.first_items(2))).join("")
  job = Job { name: "job", suite: none, records: lcov.parse(tracefile) }
  stamped = stamp_job(job, tracefile, Locator(["a.c", "src/b.c"], []), path => current(path))

  kept = samples.filter(sample => {
    namesakes = samples.filter(other => other.path() == sample.path())
    versions = Set.of(namesakes.flat_map(other => copy other.versions.first_items(2)))
    versions.size <= 1 and not versions.has(:older)
  })

  expect contents_of(stamped.tracefile)
    == contents_of(kept.map(sample => sample.text("", [:current])).join(""))
}

test "each file is read once, in any order of records and however its path is spelled" (
  samples: List<(Sample, Bool)>,
) {
  records = samples.map(((sample, has_dot)) => sample.text(if has_dot { "./" } else { "" }, []))
  expect files_read(records.join("")) == Set.of(samples.map(each => each.0.path())).keys()
}

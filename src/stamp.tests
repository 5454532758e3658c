import ./samples { record_text }

fn current(path: Str) -> Source { Source(path, "a;\nb;\n") }

fn stamp_text(tracefile: Str, suite: Text? = none) -> Stamped {
  job = Job { name: "job", suite, records: lcov.parse(tracefile) }
  stamp_job(job, tracefile, Locator(["src/a.c"], []), path => current(path))
}

fn reasons(tracefile: Str) -> List<Reason> {
  stamped = stamp_text(tracefile)
  expect stamped.tracefile.is_empty()
  stamped.omissions.map(omission => omission.reason)
}

test "a stamp changes only the record's suite, path and version" {
  before = "TN:unit\r\nSF:/ci/src/a.c\r\nVER:r12\r\nDA:1,70\r\nLF:1\r\nend_of_record"
  after = "SF:src/a.c\nVER:{current("").revision}\nDA:1,70\nLF:1\nend_of_record\n"
  expect stamp_text(before) == Stamped { tracefile: copy "TN:unit\n{after}".bytes }
  expect stamp_text(before, "slow").tracefile == "TN:slow\n{after}"
  expect stamp_text("TN:\n{after}").tracefile == "TN:\n{after}"
}

test "a record that shows another revision isn't stamped" {
  expect reasons(record_text("src/a.c", each("VER:sha256:00", "DA:3,1", "DA:1,1,abc")))
    == [:other_revision]
  expect reasons(record_text("src/a.c", "VER:r1") + record_text("./src/a.c", "VER:r2"))
    == [:other_revision, :other_revision]
}

test "a record of no source file isn't stamped" {
  expect reasons(record_text("/usr/stdio.h", "DA:1,1")) == [:no_source_file, :elsewhere]
  expect reasons(record_text("/1/src/a.c", "DA:1,1") + record_text("/2/src/a.c", "DA:1,1"))
    == [:uncertain, :uncertain]
}

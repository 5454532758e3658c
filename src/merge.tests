import ./samples { record_text }

fn merge_of(jobs: [Job]) -> Merge {
  locator = Locator(["src/a.c", "src/b.c", "test/t.c", "table.inc"], [])
  sources = ["src/a.c", "src/b.c"].map(path => Source(path, "a;\nb;\n"))
  var merge = Merge(locator, sources, Set.of(["test/t.c"]), :assume_current)
  for each_job in jobs { merge.add(each_job) }
  merge.finish()
  merge
}

fn job(name: Str, records: [Text], suite: Text? = none) -> Job {
  Job { name, suite, records: lcov.parse(records.join("")) }
}

test "jobs that were built in different folders meet in one file" {
  merge = merge_of([
    job("1.info", [record_text("/ci/1/src/a.c", "DA:1,1 DA:2,0")]),
    job("2.info", [record_text(`D:\work\src\a.c`, "DA:1,1 DA:2,1")]),
  ])

  expect merge.files["src/a.c"].lines() == [:several, :only("2.info")]
  expect merge.files["src/b.c"].lines() == [:nobody, :nobody]
  expect merge.omissions.is_empty()
}

test "a suite is named by the user, or else by the record, or else by its file" {
  named = ["TN:unit\n", record_text("src/a.c", "DA:1,1")]
  merge =
    merge_of([job("1", named), job("2", named), job("3", named, "slow"), job("4", named[1..])])
  expect merge.jobs_by_suite.map((suite, jobs) => (suite, jobs.size))
    == [("unit", 2), ("slow", 1), ("4", 1)]
}

test "every record that's left out is accounted for, unless the user excluded its file" {
  paths = ["/ci/test/t.c", "/ci/table.inc", "/usr/stdio.h", "/opt/src/b.c"]
  records = paths.map(path => record_text(path, "DA:1,1")) + [record_text("/ci/src/a.c", "DA:3,1")]
  merge = merge_of([job("1", records), job("empty", [])])
  expect merge.omissions.map(omission => (omission.reason, omission.job, omission.path)) == [
    (:not_source, "1", "/ci/table.inc"),
    (:elsewhere, "1", "/usr/stdio.h"),
    (:uncertain, "1", "/opt/src/b.c"),
    (:other_revision, "1", "/ci/src/a.c"),
    (:no_source_file, "empty", ""),
  ]
  expect merge.files.all((_, file) => not file.is_loaded())
}

// Each body is a job's record of src/a.c. The jobs are named 0, 1 and so on, and come in any order.
fn merge_of_bodies(bodies: [Text]) -> Merge {
  var jobs = List<Job>()
  for at, body in bodies {
    jobs.insert(each(0..=at), job("{at}", [record_text("src/a.c", body)]))
  }

  merge_of(jobs)
}

fn left_out(merge: Merge) -> List<Text> {
  expect merge.omissions.all(omission => omission.reason is :other_revision)
  merge.omissions.map(omission => omission.job).sorted()
}

fn own_stamp() -> Text { "VER:{Source("src/a.c", "a;\nb;\n").revision}" }

test "a record with another tool's version joins any that doesn't contradict it" {
  other: Text = each("VER:r1", "", own_stamp(), "{own_stamp()} VER:r1")
  merge = merge_of_bodies(["VER:r1 DA:1,1 DA:2,1", "{other} DA:1,1 DA:2,0"])
  expect merge.files["src/a.c"].lines() == [:several, :only("0")] and left_out(merge).is_empty()
}

test "if other tools give a file two versions, only its other records count" {
  other: Text = each("", own_stamp(), "{own_stamp()} VER:r3")
  merge = merge_of_bodies(["VER:r1 DA:1,1", "VER:r1 FN:1,f", "VER:r2 DA:2,1", "{other} DA:2,1"])
  expect merge.files["src/a.c"].lines() == [none, :only("3")]
  expect merge.files["src/a.c"].counted.functions.is_empty()
  expect left_out(merge) == ["0", "1", "2"]
}

expect left_out(merge_of_bodies(["VER:r1 VER:r2 DA:1,1"])) == ["0"]
expect left_out(merge_of_bodies(["VER:r1 DA:1,1", "{own_stamp()} VER:r2"])) == ["0"]

test "a record that's shown to be of another revision doesn't dispute a file's version" {
  merge =
    merge_of_bodies(["VER:r2 DA:1,1", "VER:r1 {each("DA:3,1", "DA:2,1,00", "VER:sha256:00")}"])
  expect merge.files["src/a.c"].lines() == [:only("0"), none] and left_out(merge) == ["1"]
}

import ./samples { record_text }

fn merge_of(jobs: [Job]) -> Merge {
  locator = Locator(["src/a.c", "src/b.c", "test/t.c", "table.inc"], [])
  sources = ["src/a.c", "src/b.c"].map(path => Source(path, "a;\nb;\n"))
  var merge = Merge(locator, sources, Set.of(["test/t.c"]), :assume_current)
  for each_job in jobs { merge.add(each_job) }
  merge.finish()
  merge
}

fn job(name: Str, records: [Text], suite: Text? = none) -> Job {
  Job { name, suite, records: lcov.parse(records.join("")) }
}

test "jobs that were built in different folders meet in one file" {
  merge = merge_of([
    job("1.info", [record_text("/ci/1/src/a.c", "DA:1,1 DA:2,0")]),
    job("2.info", [record_text(`D:\work\src\a.c`, "DA:1,1 DA:2,1")]),
  ])

  expect merge.files["src/a.c"].lines() == [:several, :only("2.info")]
  expect merge.files["src/b.c"].lines() == [:nobody, :nobody]
  expect merge.omissions.is_empty()
}

test "a suite is named by the user, or else by the record, or else by its file" {
  named = ["TN:unit\n", record_text("src/a.c", "DA:1,1")]
  merge =
    merge_of([job("1", named), job("2", named), job("3", named, "slow"), job("4", named[1..])])
  expect merge.jobs_by_suite.map((suite, jobs) => (suite, jobs.size))
    == [("unit", 2), ("slow", 1), ("4", 1)]
}

test "every record that's left out is accounted for, unless the user excluded its file" {
  paths = ["/ci/test/t.c", "/ci/table.inc", "/usr/stdio.h", "/opt/src/b.c"]
  records = paths.map(path => record_text(path, "DA:1,1")) + [record_text("/ci/src/a.c", "DA:3,1")]
  merge = merge_of([job("1", records), job("empty", [])])
  expect merge.omissions.map(omission => (omission.reason, omission.job, omission.path)) == [
    (:not_source, "1", "/ci/table.inc"),
    (:elsewhere, "1", "/usr/stdio.h"),
    (:uncertain, "1", "/opt/src/b.c"),
    (:other_revision, "1", "/ci/src/a.c"),
    (:no_source_file, "empty", ""),
  ]
  expect merge.files.all((_, file) => not file.is_loaded)
}

// Each body is a job's record of src/a.c. The jobs are named 0, 1 and so on, and come in any order.
fn merge_of_bodies(bodies: [Text]) -> Merge {
  var jobs = List<Job>()
  for at, body in bodies {
    jobs.insert(each(0..=at), job("{at}", [record_text("src/a.c", body)]))
  }

  merge_of(jobs)
}

fn left_out(merge: Merge) -> List<Text> {
  expect merge.omissions.all(omission => omission.reason is :other_revision)
  merge.omissions.map(omission => omission.job).sorted()
}

fn own_stamp() -> Text { "VER:{Source("src/a.c", "a;\nb;\n").revision}" }

test "a record with another tool's version joins any that doesn't contradict it" {
  other: Text = each("VER:r1", "", own_stamp(), "{own_stamp()} VER:r1")
  merge = merge_of_bodies(["VER:r1 DA:1,1 DA:2,1", "{other} DA:1,1 DA:2,0"])
  expect merge.files["src/a.c"].lines() == [:several, :only("0")] and left_out(merge).is_empty()
}

test "if other tools give a file two versions, only its other records count" {
  other: Text = each("", own_stamp(), "{own_stamp()} VER:r3")
  merge = merge_of_bodies(["VER:r1 DA:1,1", "VER:r1 FN:1,f", "VER:r2 DA:2,1", "{other} DA:2,1"])
  expect merge.files["src/a.c"].lines() == [none, :only("3")]
  expect merge.files["src/a.c"].functions.is_empty()
  expect left_out(merge) == ["0", "1", "2"]
}

expect left_out(merge_of_bodies(["VER:r1 VER:r2 DA:1,1"])) == ["0"]
expect left_out(merge_of_bodies(["VER:r1 DA:1,1", "{own_stamp()} VER:r2"])) == ["0"]

test "a record that's shown to be of another revision doesn't dispute a file's version" {
  merge =
    merge_of_bodies(["VER:r2 DA:1,1", "VER:r1 {each("DA:3,1", "DA:2,1,00", "VER:sha256:00")}"])
  expect merge.files["src/a.c"].lines() == [:only("0"), none] and left_out(merge) == ["1"]
}

// The rest of this file draws projects that are full of namesakes, and places a job in each.

table Folder | path: Str {
  top        | ""
  src        | "src/"
  web        | "web/"
  web_src    | "web/src/"
}

data File { folder: Folder, is_index: Bool }

fn File.path(self) -> Text {
  "{@folder.path}{if @is_index { "index" } else { "page" }}.js"
}

// Only the first is a stamp.
table Version | line: Str {
  stamp       | "VER:sha256:00"
  foreign     | "VER:r12"
  missing     | ""
}

fn places_in(project: [Text], loads: [(Text, Version)]) -> Map<Text, Place> {
  records = loads.map(((path, version)) => record_text(path, version.line))
  job("job", records).places(Locator(project, []))
}

test "no unstamped path counts for another file, whichever folder its job ran in" (
  others: List<File>,
  loaded: List<File>,
  home: Folder,
  is_absolute: Bool,
) {
  own = loaded.map(file => file.path()).filter(name => name.starts_with(home.path))
  paths = own.map(name => if is_absolute { "/ci/{name}" } else { "{name[home.path.size..]}" })
  project = Set.of(own + others.map(file => file.path())).keys()
  places = places_in(project, paths.map(path => (path, Version.missing)))
  for at, path in paths {
    expect places[path] is :uncertain or places[path] == :file(own[at])
  }
}

// Returns the path to a source file from a folder of tests in `home`.
fn path_from_tests(home: Folder, name: Str) -> Text {
  shared =
    Folder.all.count(each => home.path.starts_with(each.path) and name.starts_with(each.path))
  levels = 2 + home.path.count("/") - shared
  "{"../".repeat(levels)}{name.split('/').list()[shared - 1..].join("/")}"
}

expect path_from_tests(:web_src, "web/page.js") == "../../page.js"

test "no unstamped path counts for another file, however far it climbs from its job's folder" (
  others: List<File>,
  loaded: List<File>,
  home: Folder,
) {
  own = loaded.first_items(4).map(file => file.path())
  paths = own.map(name => path_from_tests(home, name))
  project = Set.of(own + others.map(file => file.path())).keys()
  places = places_in(project, paths.map(path => (path, Version.missing)))
  for at, path in paths {
    if places[path] is :file(name) { expect name == own[at] }
  }
}

// Tries every prefix that these jobs could have, and returns the file that each makes of each path.
fn readings(project: [Text], paths: [Text]) -> List<Map<Text, Text>> {
  removed = Folder.all.flat_map(folder => ["{folder.path}", "/ci/{folder.path}"])
  added = Folder.all[1..].map(folder => "{folder.path}")
  prefixes: List<(Text, Text)> = removed.map(from => (from, "")) + added.map(to => ("", to))
  prefixes.map(((from, to)) => {
    var files = Map<Text, Text>()
    for path in paths {
      rest = path.strip_prefix(from) else continue
      if project.has("{to}{rest}") { files[path] = "{to}{rest}" }
    }

    files
  })
}

test "a job that lacks a stamp has a prefix just if one places more paths than any other" (
  files: List<File>,
  first: File,
  rest: List<(File, Version)>,
  is_foreign: Bool,
  is_absolute: Bool,
) {
  project = Set.of(files.map(file => file.path())).keys()
  unstamped: Version = if is_foreign { :foreign } else { :missing }
  loads = (rest.first_items(3) + [(first, unstamped)]).map(
    ((file, version)) => ("{if is_absolute { "/ci/" } else { "" }}{file.path()}", version)
  )
  tried = readings(project, loads.map(load => load.0))
  leaders = tried.filter(reading => tried.all(other => other.size <= reading.size))

  for path, place in places_in(project, loads) {
    if leaders is [winner] {
      expect if winner.get(path) is some(name) {
        place == :file(name)
      } else {
        place is not :file(_)
      }
    } else {
      expect place == if tried.any(reading => reading.has(path)) { :uncertain } else { :elsewhere }
    }
  }
}

test "what stamp writes is placed with no --map, whatever namesakes its files have" (
  others: List<File>,
  loaded: List<File>,
) {
  own = loaded.map(file => file.path())
  project = Set.of(own + others.map(file => file.path())).keys()
  expect places_in(project, own.map(name => (name, Version.stamp)))
    == Map.of(own, name => (name, Place.file(name)))
}

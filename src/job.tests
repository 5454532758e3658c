// These tests draw projects that are full of namesakes, and place a job's paths in each.
import ./samples { record_text }

table Folder | path: Str {
  top        | ""
  src        | "src/"
  web        | "web/"
  web_src    | "web/src/"
}

data File { folder: Folder, is_index: Bool }

fn File.path(self) -> Text {
  "{@folder.path}{if @is_index { "index" } else { "page" }}.js"
}

// Only the first is a stamp.
table Version | line: Str {
  stamp       | "VER:sha256:00"
  foreign     | "VER:r12"
  missing     | ""
}

fn places_in(project: [Text], loads: [(Text, Version)]) -> Map<Text, Place> {
  records = loads.map(((path, version)) => record_text(path, version.line))
  Job { name: "job", suite: none, records: lcov.parse(records.join("")) }.places(
    Locator(project, [])
  )
}

test "no unstamped path counts for another file, whichever folder its job ran in" (
  others: List<File>,
  loaded: List<File>,
  home: Folder,
  is_absolute: Bool,
) {
  own = loaded.map(file => file.path()).filter(name => name.starts_with(home.path))
  paths = own.map(name => if is_absolute { "/ci/{name}" } else { "{name[home.path.size..]}" })
  project = Set.of(own + others.map(file => file.path())).keys()
  places = places_in(project, paths.map(path => (path, Version.missing)))
  for at, path in paths {
    expect places[path] is :uncertain or places[path] == :file(own[at])
  }
}

// Returns the path to a source file from a folder of tests in `home`.
fn path_from_tests(home: Folder, name: Str) -> Text {
  shared =
    Folder.all.count(each => home.path.starts_with(each.path) and name.starts_with(each.path))
  levels = 2 + home.path.count("/") - shared
  "{"../".repeat(levels)}{name.split('/').list()[shared - 1..].join("/")}"
}

expect path_from_tests(:web_src, "web/page.js") == "../../page.js"

test "no unstamped path counts for another file, however far it climbs from its job's folder" (
  others: List<File>,
  loaded: List<File>,
  home: Folder,
) {
  own = loaded.first_items(4).map(file => file.path())
  paths = own.map(name => path_from_tests(home, name))
  project = Set.of(own + others.map(file => file.path())).keys()
  places = places_in(project, paths.map(path => (path, Version.missing)))
  for at, path in paths {
    if places[path] is :file(name) { expect name == own[at] }
  }
}

// Tries every prefix that these jobs could have, and returns the file that each makes of each path.
fn readings(project: [Text], paths: [Text]) -> List<Map<Text, Text>> {
  removed = Folder.all.flat_map(folder => ["{folder.path}", "/ci/{folder.path}"])
  added = Folder.all[1..].map(folder => "{folder.path}")
  prefixes: List<(Text, Text)> = removed.map(from => (from, "")) + added.map(to => ("", to))
  prefixes.map(((from, to)) => {
    var files = Map<Text, Text>()
    for path in paths {
      rest = path.strip_prefix(from) else continue
      if project.has("{to}{rest}") { files[path] = "{to}{rest}" }
    }

    files
  })
}

test "a job that lacks a stamp has a prefix just if one places more paths than any other" (
  files: List<File>,
  first: File,
  rest: List<(File, Version)>,
  is_foreign: Bool,
  is_absolute: Bool,
) {
  project = Set.of(files.map(file => file.path())).keys()
  unstamped: Version = if is_foreign { :foreign } else { :missing }
  loads = (rest.first_items(3) + [(first, unstamped)]).map(
    ((file, version)) => ("{if is_absolute { "/ci/" } else { "" }}{file.path()}", version)
  )
  tried = readings(project, loads.map(load => load.0))
  leaders = tried.filter(reading => tried.all(other => other.size <= reading.size))

  for path, place in places_in(project, loads) {
    if leaders is [winner] {
      expect if winner.get(path) is some(name) {
        place == :file(name)
      } else {
        place is not :file(_)
      }
    } else {
      expect place == if tried.any(reading => reading.has(path)) { :uncertain } else { :elsewhere }
    }
  }
}

test "what stamp writes is placed with no --map, whatever namesakes its files have" (
  others: List<File>,
  loaded: List<File>,
) {
  own = loaded.map(file => file.path())
  project = Set.of(own + others.map(file => file.path())).keys()
  expect places_in(project, own.map(name => (name, Version.stamp)))
    == Map.of(own, name => (name, Place.file(name)))
}

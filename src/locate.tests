import random

const project: List<Text> = [
  "util.c",
  "src/util.c",
  "src/main.c",
  "web/src/index.js",
  "web/src/page.js",
  "api/src/index.js",
]

fn locate(
  paths: [Text],
  moves: List<Move> = [],
  ties: Ties = :refuse,
  unlisted: [Text] = [],
) -> List<Place> {
  places = Locator(project, moves).places(paths, Set.of(unlisted), ties)
  paths.map(path => places[path])
}

test "finds a file under any prefix" {
  prefix = each("", "./", "../", "/", "/ci/job-7/", "/src/", `D:\a\`, "file:///ci/", "build/../")
  expect locate(["{prefix}src/util.c", "{prefix}util.c"]) == [:file("src/util.c"), :file("util.c")]
}

test "a lone path that fits two files matches the outer prefix only if a stamp will check it" {
  expect locate([each("/ci/src/util.c", "util.c")]) == [:uncertain]
  expect locate(["/ci/src/util.c"], ties: :prefer_outer) == [:file("src/util.c")]
  expect locate(["util.c"], ties: :prefer_outer) == [:file("util.c")]
  expect locate(["/ci/myutil.c"], ties: each(Ties.all)) == [:elsewhere]
}

test "the job's other paths show when the longest name is the wrong one" {
  expect locate(["/src/util.c", "/src/src/main.c"]) == [:file("util.c"), :file("src/main.c")]
}

test "a library's file isn't taken for the project's" {
  places =
    locate(["/ci/src/main.c", "/ci/util.c", "/ci/deps/z/src/util.c", "/opt/z/src/util.c", "/z.h"])
  expect places[2..] == [:elsewhere, :uncertain, :elsewhere]
}

test "finds the package that a job ran in" {
  expect locate(["src/index.js", "src/page.js", "../util.c"])
    == [:file("web/src/index.js"), :file("web/src/page.js"), :file("util.c")]
}

test "a job may mix absolute and relative paths" {
  expect locate(["/ci/src/main.c", "/ci/util.c", "src/util.c"])[2] == :file("src/util.c")
}

test "a tie isn't settled by a guess" {
  ties = each(Ties.all)
  expect locate(["src/index.js"], ties: ties) == [:uncertain]
  expect locate(["/a/src/main.c", "/b/src/main.c"], ties: ties) == [:uncertain, :uncertain]
}

test "a path from the top doesn't win a tie with an absolute one" {
  expect locate(["src/main.c", "/ci/web/src/page.js"]) == [:uncertain, :uncertain]
}

test "the user's longest move overrules the vote" {
  expect locate(["src/index.js"], [Move.between(".", "api")]) == [:file("api/src/index.js")]
  moves = [Move.between("/a", "."), Move.between("/a/pkg/", "web")]
  expect locate(["/a/src/main.c", "/ab/src/main.c", "/a/pkg/src/page.js", "/a/main.c"], moves)
    == [:file("src/main.c"), :uncertain, :file("web/src/page.js"), :elsewhere]
}

test "placing the project's files doesn't hand the vote to a lookalike" {
  paths: List<Text> = ["/ci/src/main.c", "/opt/z/src/util.c"]
  expect locate(paths, [each(Move.between("/ci", "."), Move.between("/ci/src", "src"))])
    == [:file("src/main.c"), :uncertain]
  expect locate(["/app/src/page.js", "/opt/z/src/util.c"], [Move.between("/app", "web")])
    == [:file("web/src/page.js"), :uncertain]
}

test "lookalikes can't outvote the source folder that the user mapped" {
  expect locate(
    ["/ci/util.c", "/z/src/util.c", "/z/util.c", "src/main.c"],
    [Move.between("/ci", ".")],
  ) == [:file("util.c"), :uncertain, :uncertain, :file("src/main.c")]
}

test "placing a lookalike, or a part of the project, leaves the rest to the vote" {
  expect locate(["/ci/src/main.c", "/opt/z/src/util.c"], [Move.between("/opt", "nowhere")])
    == [:file("src/main.c"), :elsewhere]
  expect locate(
    ["/ci/src/main.c", "/ci/src/util.c", "/ci/util.c"],
    [Move.between("/ci/src", "src")],
  ) == [:file("src/main.c"), :file("src/util.c"), :file("util.c")]
}

test "a move of one folder doesn't tie with the prefix that it's a part of" {
  expect locate(
    ["/ci/src/main.c", "/ci/src/util.c", "/ci/deps/z/util.c"],
    [Move.between("/ci/src", "src")],
  ) == [:file("src/main.c"), :file("src/util.c"), :elsewhere]
}

test "a relative path isn't read from the top if the job ran in a package" {
  paths: List<Text> = ["/app/src/page.js", "/app/src/index.js", "util.c"]
  expect locate(paths, [Move.between("/app", "web")])[2] == :uncertain
}

test "a lookalike above the job's folder is outside its prefix" {
  expect locate(["src/main.c", "util.c", "../z/src/util.c", "../z.h"])[2..]
    == [:uncertain, :elsewhere]
}

test "a job that ran in src/ doesn't have its util.c counted for the one above it" {
  expect locate(["util.c", "../util.c"], ties: each(Ties.all)) == [:uncertain, :uncertain]
}

test "a prefix that starts with .. ties with a package, unless it's mapped or a stamp will check it" {
  paths: List<Text> = ["../src/main.c", "../src/page.js", "../z.h"]
  expect locate(paths) == [:uncertain, :uncertain, :elsewhere]
  expect locate(paths, [Move.between("..", "web")])
    == [:elsewhere, :file("web/src/page.js"), :elsewhere]

  from_top: List<Place> = [:file("src/main.c"), :elsewhere, :elsewhere]
  expect locate(paths, ties: :prefer_outer) == from_top
  expect locate(paths, [Move.between("..", ".")]) == from_top
}

test "an unlisted file ties with its namesake, unless that's mapped or a stamp will check it" {
  (path, unlisted, move, namesake) = each(
    ("/ci/out/util.c", "out/util.c", Move.between("/ci/out", "."), "util.c"),
    ("src/page.js", "src/page.js", Move.between(".", "web"), "web/src/page.js"),
  )

  expect locate([path], unlisted: [unlisted]) == [:uncertain]
  expect locate([path], [move], unlisted: [unlisted]) == [:file(namesake)]
  expect locate([path], ties: :prefer_outer, unlisted: [unlisted]) == [:file(namesake)]
}

test "a prefix that leads to more files than any shorter one isn't tied" {
  paths: List<Text> = ["out/util.c", each("out/src/main.c", "out/.gen/a.c")]
  expect locate(paths, unlisted: ["out/util.c", ".gen/a.c"])[0] == :file("util.c")
}

test "mapping an unlisted file away settles its tie" {
  paths: List<Text> = ["/ci/util.c", "out/a.c"]
  expect locate(paths, unlisted: ["out/a.c"])[0] == :uncertain
  expect locate(paths, [Move.between("out", "nowhere")], unlisted: ["out/a.c"])[0]
    == :file("util.c")
}

test "an unlisted file doesn't settle a tie with a package" {
  paths: List<Text> = ["../src/main.c", "../src/page.js", "../out/a.c"]
  expect locate(paths, unlisted: ["out/a.c"])[0] == :uncertain
}

test "a package scores what mapping the leading .. to it would place" (
  drawn: List<(Levels, File, Levels)>,
  levels: Levels,
  is_mapped: Bool,
) {
  paths = Set.of(drawn.map(((climb, file, names)) => {
    NormalPath("../".repeat(climb) + project[file].split('/').list().last_items(names).join("/"))
  }))

  locator = Locator(project, if is_mapped { [Move.between("../src", "api/src")] } else { [] })
  expect locator.package_scores(levels, paths) == ["src", "web", "web/src", "api", "api/src"].map(
    folder => locator.score(Move.between("../".repeat(levels), folder), paths, Set())
  )
}

type Levels = Int where 1 <= it <= 3
type Name = a | b | src | web | up

test "the order of a job's records doesn't matter" (
  folders: List<(Bool, List<Name>)>,
  ties: Ties,
  seed: u64,
) {
  var paths = folders.map(((has_root, names)) => {
    folder = names.first_items(2).map(name => if name is :up { "../" } else { "{name.name}/" })
    "{if has_root { "/" } else { "" }}{folder.join("")}{["util.c", "index.js"][names.size % 2]}"
  })

  locator = Locator(project, [])
  before = locator.places(paths, Set(), ties)
  var rng = random.new(seed)
  rng.shuffle(edit paths)
  expect locator.places(paths, Set(), ties) == before
}

// The rest of this file makes jobs whose true files are known, and checks that no other is counted.

// Where a job had the project, and which of its folders that was.
table Home | prefix: Str | folder: Str {
  top      | ""          | ""
  build    | "../"       | ""
  unix     | "/ci/7/"    | ""
  windows  | `D:\a\`     | ""
  web      | ""          | "web/"
  api      | ""          | "api/"
  mounted  | "/app/"     | "web/"
}

// A library whose files are named just as the project's are.
table Library | prefix: Str {
  system      | "/opt/z/"
  sibling     | "/ci/70/"
  drive       | `C:\z\`
}

type File = Int where 0 <= it < 6

data Layout { home: Home, own: List<File>, lookalikes: List<(Library, File)> }

fn Layout.own_files(self) -> List<Text> {
  @own.map(file => project[file]).filter(name => name.starts_with(@home.folder))
}

// Returns each of the job's paths, with the source file that it really is.
fn Layout.truth(self) -> List<(Text, Text?)> {
  own: List<(Text, Text?)> =
    @own_files().map(name => ("{@home.prefix}{name[@home.folder.size..]}", some(name)))
  own + @lookalikes.map(((library, file)) => ("{library.prefix}{project[file]}", none))
}

fn Layout.outnumbers_each_library(self) -> Bool {
  Library.all.all(library => {
    Set.of(@lookalikes.filter(each => each.0 == library)).size < Set.of(@own_files()).size
  })
}

// Says whether the job's only file, for all that its path shows, may be the other util.c.
fn Layout.fits_a_namesake(self) -> Bool {
  Set.of(@own_files()).keys() is [name]
    and (name == "src/util.c" or (name == "util.c" and @home is :top | :build))
}

fn expect_truth(layout: Layout, moves: List<Move>, lookalike: Place, ties: Ties) {
  truth = layout.truth()
  expect locate(truth.map(each => each.0), moves, ties)
    == truth.map(((_, name)) => if name is some(own) { Place.file(own) } else { lookalike })
}

test "a job that's mostly its own files has just those counted" (layout: Layout, ties: Ties) {
  if not layout.outnumbers_each_library() { return }

  home = Move.between(layout.home.prefix, layout.home.folder)
  expect_truth(layout, [home], :uncertain, ties)

  // A package's files may be named like another's, or like those at the top.
  if not layout.home.folder.is_empty() { return }
  if ties is :refuse and layout.fits_a_namesake() {
    expect locate(layout.truth().map(each => each.0)).all(place => place is :uncertain)
  } else {
    expect_truth(layout, [], :uncertain, ties)
  }
}

test "once the user has mapped the source folder, no number of lookalikes is counted" (
  layout: Layout,
  ties: Ties,
) {
  if layout.own.is_empty() or not layout.home.folder.is_empty() { return }
  expect_truth(layout, [Move.between(layout.home.prefix, ".")], :uncertain, ties)
}

test "mapping every folder always settles a job" (layout: Layout, ties: Ties) {
  libraries = Library.all.map(library => Move.between(library.prefix, "nowhere"))
  expect_truth(
    layout,
    libraries + [Move.between(layout.home.prefix, layout.home.folder)],
    :elsewhere,
    ties,
  )
}

test "a package's file is never taken for another package's" (layout: Layout, ties: Ties) {
  truth = Layout { ..layout, lookalikes: [] }.truth()
  if layout.home is :mounted { return }  // Only --map adds a folder to an absolute path.

  for at, place in locate(truth.map(each => each.0), ties: ties) {
    expect place is :uncertain or (place is :file(name) and name == truth[at].1)
  }
}

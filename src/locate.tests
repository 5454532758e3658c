import random

const project: List<Text> = [
  "util.c",
  "src/util.c",
  "src/main.c",
  "web/src/index.js",
  "web/src/page.js",
  "api/src/index.js",
]

fn locate(paths: [Text], moves: List<Move> = []) -> List<Place> {
  places = Locator(project, moves).places(paths)
  paths.map(path => places[path])
}

test "normalizes a path" {
  expect normalize("./a//b/../c/") == "a/c"
  expect normalize("../../a") == "../../a"
  expect normalize(`C:\ci\a.c`) == "C:/ci/a.c"
  expect normalize("/ci/build/../a.c") == "/ci/a.c"
  expect normalize(".") == ""
}

test "finds a file under any prefix" {
  prefix = each("", "./", "../", "/", "/ci/job-7/", "/src/", `D:\a\`, "file:///ci/", "build/../")
  expect locate(["{prefix}src/util.c", "{prefix}util.c"]) == [:file("src/util.c"), :file("util.c")]
}

test "a lone path matches the longest name that it ends with" {
  expect locate(["/ci/src/util.c"]) == [:file("src/util.c")]
  expect locate(["util.c"]) == [:file("util.c")]
  expect locate(["/ci/myutil.c"]) == [:elsewhere]
}

test "the job's other paths show when the longest name is the wrong one" {
  expect locate(["/src/util.c", "/src/src/main.c"]) == [:file("util.c"), :file("src/main.c")]
}

test "a library's file isn't taken for the project's" {
  places =
    locate(["/ci/src/main.c", "/ci/util.c", "/ci/deps/z/src/util.c", "/opt/z/src/util.c", "/z.h"])
  expect places[2..] == [:elsewhere, :uncertain, :elsewhere]
}

test "finds the package that a job ran in" {
  expect locate(["src/index.js", "src/page.js", "../util.c"])
    == [:file("web/src/index.js"), :file("web/src/page.js"), :file("util.c")]
}

test "a job may mix absolute and relative paths" {
  expect locate(["/ci/src/main.c", "/ci/util.c", "src/util.c"])[2] == :file("src/util.c")
}

test "a tie isn't settled by a guess" {
  expect locate(["src/index.js"]) == [:uncertain]
  expect locate(["/a/src/main.c", "/b/src/main.c"]) == [:uncertain, :uncertain]
}

test "the user's longest move overrules the vote" {
  expect locate(["src/index.js"], [Move.between(".", "api")]) == [:file("api/src/index.js")]
  moves = [Move.between("/a", "."), Move.between("/a/pkg/", "web")]
  expect locate(["/a/src/main.c", "/ab/src/main.c", "/a/pkg/src/page.js", "/a/main.c"], moves)
    == [:file("src/main.c"), :uncertain, :file("web/src/page.js"), :elsewhere]
}

test "placing the project's files doesn't hand the vote to a lookalike" {
  paths: List<Text> = ["/ci/src/main.c", "/opt/z/src/util.c"]
  expect locate(paths, [each(Move.between("/ci", "."), Move.between("/ci/src", "src"))])
    == [:file("src/main.c"), :uncertain]
  expect locate(["/app/src/page.js", "/opt/z/src/util.c"], [Move.between("/app", "web")])
    == [:file("web/src/page.js"), :uncertain]
}

test "placing a lookalike, or a part of the project, leaves the rest to the vote" {
  expect locate(["/ci/src/main.c", "/opt/z/src/util.c"], [Move.between("/opt", "nowhere")])
    == [:file("src/main.c"), :elsewhere]
  expect locate(
    ["/ci/src/main.c", "/ci/src/util.c", "/ci/util.c"],
    [Move.between("/ci/src", "src")],
  ) == [:file("src/main.c"), :file("src/util.c"), :file("util.c")]
}

test "a relative path isn't read from the top if the job ran in a package" {
  paths: List<Text> = ["/app/src/page.js", "/app/src/index.js", "util.c"]
  expect locate(paths, [Move.between("/app", "web")])[2] == :uncertain
}

test "a lookalike above the job's folder is outside its prefix" {
  expect locate(["src/main.c", "util.c", "../z/src/util.c", "../z.h"])[2..]
    == [:uncertain, :elsewhere]
}

type Name = a | b | src | web | up

test "the order of a job's records doesn't matter" (folders: List<(Bool, List<Name>)>, seed: u64) {
  var paths = folders.map(((has_root, names)) => {
    folder = names.first_items(2).map(name => if name is :up { "../" } else { "{name.name}/" })
    "{if has_root { "/" } else { "" }}{folder.join("")}{["util.c", "index.js"][names.size % 2]}"
  })

  locator = Locator(project, [])
  before = locator.places(paths)
  var rng = random.new(seed)
  rng.shuffle(edit paths)
  expect locator.places(paths) == before
}

import system { FakeDisk }

fn project() -> FakeDisk {
  var disk = FakeDisk.new()
  for path in ["a.c", "out/a.c", ".git/a.c", "web/a.js", "web/a.min.js", "a.min.js", "README.md"] {
    disk.files["project/{path}"] = []
  }

  disk.files["project/.gitignore"] = copy "out/\n".bytes
  disk.files["project/web/.gitignore"] = copy "*.min.js\n".bytes
  disk
}

with Fs, Disk, FileInfo, FileControl = project()

test "hidden folders and ignored files aren't listed" {
  expect SourceFolder.open("project").paths.sorted()
    == [".gitignore", "README.md", "a.c", "a.min.js", "web/.gitignore", "web/a.js"]
}

test "finds the hidden and ignored files that a job's paths end in" {
  paths: List<Text> = [
    `D:\ci\out\a.c`,
    "../.git/a.c",
    "web/a.min.js",
    "a.c",
    "out/gone.c",
    "out",
    "out/a.c/b.c",
    "out/\u{0}",
  ]
  expect SourceFolder.open("project")
      .find_unlisted(Set.of(paths.map(path => NormalPath(path))))
      .keys()
    == ["out/a.c", ".git/a.c", "web/a.min.js"]
}

test "a file counts if its language is known or it's included, unless it's excluded" {
  selection = Selection {
    include: [Pattern.read("*.inc") else panic("valid")],
    exclude: [Pattern.read("vendor") else panic("valid")],
  }

  expect ["a.c", "a.inc", "a.md", "vendor/a.c", "vendor/a.inc"].filter(
    path => selection.counts(path)
  ) == ["a.c", "a.inc"]
}

test "an extension is known in any case, but a pattern has to be exact" {
  selection = Selection {
    include: [Pattern.read("*.inc") else panic("valid")],
    exclude: [Pattern.read("*.cpp") else panic("valid")],
  }

  expect ["OLD.CPP", "old.cpp", "a.Py", "a.inc", "a.INC"].filter(path => selection.counts(path))
    == ["OLD.CPP", "a.Py", "a.inc"]
}

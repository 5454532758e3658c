import ./samples { merged }

test "a folder counts everything below it" {
  files = [
    merged("src/net/a.c", ["a;", "b;"], [("x", "DA:1,1 DA:2,0 BRDA:1,0,0,1 BRDA:1,0,1,0")]),
    merged("src-old/b.c", ["a;"], []),
    merged("src/c.c", ["a;"], [("x", "DA:1,1"), ("y", "DA:1,1")]),
  ]

  half = Tally { covered: 1, total: 2 }
  expect tally_folders(Map.of(files, file => (file.source.path, file))) == [
    Folder { path: "", lines: Tally { covered: 2, total: 4 }, branches: half },
    Folder { path: "src-old/", lines: Tally { covered: 0, total: 1 } },
    Folder { path: "src/", lines: Tally { covered: 2, total: 3 }, branches: half },
    Folder { path: "src/net/", lines: half, branches: half },
  ]
}

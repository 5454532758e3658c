import ./samples { merged, record_of }

test "a file that no job loaded is wholly uncovered" {
  file = merged("a.c", ["f();", "// note", "g(); // LCOV_EXCL_LINE", "h();"], [])
  expect file.lines() == [:nobody, none, none, :nobody]
}

test "the jobs say which lines of a loaded file count" {
  file = merged("a.c", ["a;", "b;", "c;", "d;"], [("x", "DA:1,1 DA:2,0"), ("y", "DA:1,5 DA:4,1")])
  expect file.lines() == [:several, :nobody, none, :only("y")]
}

test "excluded lines and branches don't count, whether or not they were reached" {
  lines = ["a; // LCOV_EXCL_LINE", "b; // LCOV_EXCL_BR_LINE", "c;", "d;"]
  body = "DA:1,1 DA:2,1 BRDA:4,0,0,0 BRDA:1,0,0,1 BRDA:2,0,0,0 BRDA:3,0,0,1"
  file = merged("a.c", lines, [("x", body)])
  expect file.lines() == [none, :only("x"), none, none]
  expect file.branches()
    == [BranchReach { line: 3, reach: :only("x") }, BranchReach { line: 4, reach: :nobody }]
}

test "a file whose only record is from another revision wasn't loaded" {
  var file = merged("a.c", ["a;", "b;"], [])
  expect file.add(record_of("VER:sha256:00 DA:1,1"), "x", :assume_current) == :other_revision
  expect file.lines() == [:nobody, :nobody]
}

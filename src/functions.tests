import ./samples { merged }

test "a function is tallied over its own lines, from all the jobs" {
  lines = ["f() \{", "  a;", "}", "g() \{", "  b;", "}"]
  file = merged("a.c", lines, [
    ("x", "FN:4,6,g FN:1,3,f FNDA:1,f DA:1,1 DA:2,0 DA:4,0 DA:5,0 BRDA:2,0,0,0 BRDA:5,0,0,-"),
    ("y", "FN:1,f FNDA:0,f DA:2,1 BRDA:2,0,1,1"),
  ])

  expect tally_functions(file).map(each => (each.name, each.is_called, each.lines, each.branches))
    == [
      ("f", true, Tally { covered: 2, total: 2 }, Tally { covered: 1, total: 2 }),
      ("g", false, Tally { covered: 0, total: 2 }, Tally { covered: 0, total: 1 }),
    ]
}

test "a template's instances are one function" {
  file = merged("a.cc", ["f() \{}"], [("x", "FN:1,f<long> FNDA:1,f<long>"), ("y", "FN:1,f<int>")])
  expect tally_functions(file).map(each => (each.name, each.is_called)) == [("f<int>", true)]
}

test "a function whose first line is excluded is left out" {
  expect tally_functions(merged("a.c", ["f() \{} // LCOV_EXCL_LINE"], [("x", "FN:1,f")])).is_empty()
}

fn last_lines(path: Str, lines: [Str], body: Str) -> List<Int> {
  tally_functions(merged(path, lines, [("x", body)])).map(function => function.last_line)
}

test "indentation shows where a function ends, if its record doesn't" {
  script = ["function f() \{", "  on(() => \{", "    a;", "  });", "// b", "  c;", "}", "", "f();"]
  expect last_lines("a.js", script, each("FN:1,f FN:2,g", "FN:1,99,f FN:2,1,g")) == [7, 4]

  c = ["int f(void)", "\{", "#if A", "  a;", "#endif", "out:", "  b;", "}", "#if B", "int g;"]
  expect last_lines("a.c", c, "FN:1,f") == [8]

  python = ["class A:", "  def f(", "    self,", "  ):", "    a", "", "  def g(self): b", "c"]
  expect last_lines("a.py", python, "FN:2,f FN:7,g") == [5, 7]
}

test "a Python block after a function isn't a label inside it" {
  python = ["def f():", "  a", each("try:", "except:", "else:", "finally:"), "  b"]
  expect last_lines("a.py", python, "FN:1,f") == [2]
}

test "a function goes on past a string that isn't indented" {
  script = ["function f() \{", "  a(`", "text", "`);", "  b;", "}"]
  expect last_lines("a.js", script, "FN:1,f") == [6]
}

test "a function doesn't take in the ones that follow it" {
  methods = ["class A \{", "  #f() \{", "    a;", "  }", "  #g() \{", "    b;", "  }", "}"]
  expect last_lines("a.js", methods, "FN:2,f FN:5,g") == [4, 7]

  callbacks = ["then(function f() \{", "  a;", "}, function g() \{", "  b;", "});"]
  expect last_lines("a.js", callbacks, "FN:1,f FN:3,g") == [3, 5]
}

test "a function may be recorded at the brace that ends a wrapped signature" {
  expect last_lines("a.c", ["int f(int a,", "      int b) \{", "  a;", "}"], "FN:2,f") == [4]
}

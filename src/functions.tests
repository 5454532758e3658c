import ./samples { merged }

test "a function is tallied over its own lines, from all the jobs" {
  lines = ["f() \{", "  a;", "}", "g() \{", "  b;", "}"]
  file = merged("a.c", lines, [
    ("x", "FN:4,6,g FN:1,3,f FNDA:1,f DA:1,1 DA:2,0 DA:4,0 DA:5,0 BRDA:2,0,0,0 BRDA:5,0,0,-"),
    ("y", "FN:1,f FNDA:0,f DA:2,1 BRDA:2,0,1,1"),
  ])

  expect tally_functions(file).map(each => (each.name, each.is_called, each.lines, each.branches))
    == [
      ("f", true, Tally { covered: 2, total: 2 }, Tally { covered: 1, total: 2 }),
      ("g", false, Tally { covered: 0, total: 2 }, Tally { covered: 0, total: 1 }),
    ]
}

test "a template's instances are one function" {
  file = merged("a.cc", ["f() \{}"], [("x", "FN:1,f<long> FNDA:1,f<long>"), ("y", "FN:1,f<int>")])
  expect tally_functions(file).map(each => (each.name, each.is_called)) == [("f<int>", true)]
}

test "a function isn't listed under the name of a callback on its first line" {
  file = merged(
    "a.js",
    ["function squareEachOne(xs) \{ return xs.map(x => x * x); }"],
    [("x", "FN:1,squareEachOne FN:1,anonymous_1 FNDA:1,squareEachOne FNDA:0,anonymous_1")],
  )

  expect tally_functions(file).map(each => each.name) == ["squareEachOne"]
}

type NameSize = Int where 1 <= it <= 30

// Node makes up the first sort of name, and Istanbul the second.
test "a function's own name is shown, however long, among any that tools made up" (
  size: NameSize,
  numbers: List<(u16, Bool)>,
) {
  name = each("a", "anonymous_user") + "s".repeat(size)
  made_up = numbers.map(((n, is_node)) => if is_node { "anonymous_{n}" } else { "(anonymous_{n})" })
  body = (made_up + [name]).map(each => "FN:1,{each}").join(" ")
  expect tally_functions(merged("a.js", ["a;"], [("x", body)])).map(each => each.name) == [name]
}

test "a function whose first line is excluded is left out" {
  expect tally_functions(merged("a.c", ["f() \{} // LCOV_EXCL_LINE"], [("x", "FN:1,f")])).is_empty()
}

fn last_lines(path: Str, lines: [Str], body: Str) -> List<Int> {
  tally_functions(merged(path, lines, [("x", body)])).map(function => function.last_line)
}

test "a string's line that looks like a comment doesn't end a function" {
  python = ["def f(n):", `  a = f"""`, `# Total: {n}`, `  """`, "  return a", "b"]
  expect last_lines("a.py", python, "FN:1,f") == [5]
}

test "indentation shows where a function ends, if its record doesn't" {
  script = ["function f() \{", "  on(() => \{", "    a;", "  });", "// b", "  c;", "}", "", "f();"]
  expect last_lines("a.js", script, each("FN:1,f FN:2,g", "FN:1,99,f FN:2,1,g")) == [7, 4]

  c = ["int f(void)", "\{", "#if A", "  a;", "#endif", "out:", "  b;", "}", "#if B", "int g;"]
  expect last_lines("a.c", c, "FN:1,f") == [8]

  python = ["class A:", "  def f(", "    self,", "  ):", "    a", "", "  def g(self): b", "c"]
  expect last_lines("a.py", python, "FN:2,f FN:7,g") == [5, 7]
}

test "a Python block after a function isn't a label inside it" {
  python = ["def f():", "  a", each("try:", "except:", "else:", "finally:"), "  b"]
  expect last_lines("a.py", python, "FN:1,f") == [2]
}

test "a function goes on past a string that isn't indented" {
  script = ["function f() \{", "  a(`", "text", "`);", "  b;", "}"]
  expect last_lines("a.js", script, "FN:1,f") == [6]
}

test "a function doesn't take in the ones that follow it" {
  methods = ["class A \{", "  #f() \{", "    a;", "  }", "  #g() \{", "    b;", "  }", "}"]
  expect last_lines("a.js", methods, "FN:2,f FN:5,g") == [4, 7]

  callbacks = ["then(function f() \{", "  a;", "}, function g() \{", "  b;", "});"]
  expect last_lines("a.js", callbacks, "FN:1,f FN:3,g") == [3, 5]
}

test "a function may be recorded at the brace that ends a wrapped signature" {
  expect last_lines("a.c", ["int f(int a,", "      int b) \{", "  a;", "}"], "FN:2,f") == [4]
}

test "an arrow function has only its own braces" {
  condition = ["if (a &&", "    b.some(x => x)) \{", "  c;", "}"]
  expect last_lines("a.js", condition, "FN:2,f") == [2]
  expect last_lines("a.js", ["f = (\{", "  a,", "}) => (", "  a", ");", "b;"], "FN:1,f") == [5]
}

test "indentation decides if a function's braces are never closed" {
  c = ["f() \{", "#if A", "  if (a) \{", "#else", "  if (b) \{", "#endif", "  }", "}", "int c;"]
  expect last_lines("a.c", c, "FN:1,f") == [8]
  expect last_lines("a.c", c + ["g() \{}"], "FN:1,f FN:10,g") == [8, 10]
}

// The rest of this file makes files whose functions have known ends.

// `line` is the one that a tool records the function on, from 0.
table Head         | text: Str                             | line: Int {
  plain            | "f() \{"                              | 0
  private          | "#f() \{"                             | 0
  commented        | "f() \{ // it's \{"                   | 0
  brace_below      | "f()\n\{"                             | 0
  wrapped          | "f(a,\n    b) \{"                     | 0
  wrapped_at_brace | "f(a,\n    b) \{"                     | 1
  destructuring    | "f(\{\n  a,\n}) \{"                   | 0
  where_clause     | "f<'a>(a: T)\nwhere\n    T: A,\n\{"   | 0
  initializers     | "A::A()\n#if B\n  : b(1)\n#endif\n\{" | 0
}

// A line that starts with < is at the left margin, however far its function is indented.
table Statement  | text: Str {
  call           | "  a();"
  block          | "  if (a) \{\n    b;\n  } else \{\n    c;\n  }"
  label          | "out:"
  case           | "  switch (a) \{\ncase 1: b;\n  }"
  directive      | "<#if A\n  a;\n<#endif"
  string         | "  a(`\n<text\n<`);"
  string_of_code | "  a(`\n<g() \{\n<}\n<`);"
  quoted_braces  | "  a('\{', \"\\\"\{\");"
  tab            | "<\ta;"
}

// What comes between one function and the next.
table Sequel    | text: Str {
  blank         | ""
  comment       | "  // a"
  statement     | "a;"
  block         | "if (a) \{\n  b;\n}"
  chained_call  | "  .a();"
  private_field | "#a = \{\n  b,\n};"
}

data Sample { head: Head, body: List<Statement>, sequel: Sequel }

test "each function ends at its own closing brace" (samples: List<Sample>, is_indented: Bool) {
  var lines = List<Str>(), extents = List<(Int, Int)>()
  for sample in samples {
    first_line = lines.size + sample.head.line + 1
    lines.append(sample.head.text.lines())
    for statement in sample.body { lines.append(statement.text.lines()) }
    lines.push("}")
    extents.push((first_line, lines.size))
    lines.append(sample.sequel.text.lines())
  }

  margin = if is_indented { "  " } else { "" }
  text = lines.map(line => if line.starts_with("<") { "{line[1..]}" } else { margin + line })
  body = extents.map(((first_line, _)) => "FN:{first_line},f").join(" ")
  expect last_lines("a.js", [text.join("\n")], body) == extents.map(extent => extent.1)
}

import ./source { Source }

fn change_of(contents: Str, diff: [FileDiff]) -> Change {
  var files = Map<Text, MergedFile>()
  files["a.c"] = MergedFile(Source("a.c", contents))
  Change.of(diff, files, Missing {
    paths: Set.of(["gone.c", "gone.png"]),
    sources: Set.of(["gone.c"]),
  })
}

// `line` starts with its mark, as in a hunk.
fn showing(path: Str, number: Int, line: Str) -> FileDiff {
  FileDiff { path, lines: [NewLine { number, text: line.bytes[1..], is_added: line[0] == '+' }] }
}

test "a change has the added lines of each part, and none of the context" {
  diff = [showing("a.c", 3, "+c"), showing("a.c", 2, " b"), showing("a.c", 1, "+a")]
  change = change_of(each("a\nb\nc\n", "a\r\nb\r\nc\r\n", "a\nb\nc"), diff)
  expect [0, 1, 2, 3, 4].filter(number => change.adds("a.c", number)) == [1, 3]
  expect not change.adds("b.c", 1)
}

test "an added line or a line of context has to be in the source file" {
  mark = each("+", " ")
  (contents, number, text) = each(("a\nb\n", 2, "a"), ("a \n", 1, "a"), ("a\n", 2, ""), ("", 1, ""))
  expect change_of(contents, [showing("a.c", number, "{mark}{text}")]) fails :differs("a.c", _)
}

expect change_of("\n", [showing("a.c", 1, "+")]) succeeds
expect change_of("", [showing("README.md", 1, "+a")]) succeeds
expect change_of("", [showing("gone.c", 1, " a")]) succeeds
expect change_of("", [showing("gone.c", 1, "+a")]) fails :missing("gone.c")

fn binary(path: Str) -> FileDiff { FileDiff { path, lines: [], is_binary: true } }

expect change_of("a\n", [binary("a.c")]) fails :binary("a.c")
expect change_of("a\n", [showing("a.c", 1, "+a"), binary("a.c")]) fails :binary("a.c")
expect change_of("a\n", [binary("gone.c")]) fails :missing_binary("gone.c")
expect change_of("a\n", [binary(each("logo.png", "gone.png"))]) succeeds

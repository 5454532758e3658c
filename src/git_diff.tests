fn added(number: Int, text: Str) -> NewLine { NewLine { number, text: text.bytes, is_added: true } }
fn kept(number: Int, text: Str) -> NewLine { NewLine { number, text: text.bytes, is_added: false } }

const header = "diff --git a/a.c b/a.c\nindex 575ed61..930c7dd 100644\n--- a/a.c\n+++ b/a.c\n"
const hunk = "@@ -1,3 +1,3 @@\n a\n-b\n+c\n \n"
const binary_patch = "GIT binary patch\nliteral 1\nIcmZPo000310RR91\n\nliteral 0\nHcmV?d00001\n\n"

test "numbers the added lines and the context, with either line ending" {
  no_newline = "\\ No newline at end of file\n"
  diff = "{header}{hunk}@@ -7 +6,0 @@\n-d\n@@ -9 +8 @@ f(@@)\n-e\n{no_newline}+f\n{no_newline}"
  expect parse(diff.replace("\n", each("\n", "\r\n")))
    == [FileDiff { path: "a.c", lines: [kept(1, "a"), added(2, "c"), kept(3, ""), added(8, "f")] }]
}

expect parse(each("", "\n")).is_empty()
expect parse("{header}{hunk.replace(" \n", "\n")}") == parse("{header}{hunk}")

expect parse("{header}@@ -0,0 +1 @@\n+a") fails Malformed {
  line_number: 6,
  problem: :short_line,
  ..,
}

test "lines that look like headers stay in their hunk" {
  expect parse(
    "{header}@@ -1 +1,3 @@\n--- a/b.c\n+++ b/b.c\n+@@ -1 +1 @@\n+diff --git a b\n"
  )[0].lines == [added(1, "++ b/b.c"), added(2, "@@ -1 +1 @@"), added(3, "diff --git a b")]
}

test "a change that leaves no lines to show hides none of the next file's" {
  first = each(
    "old mode 100644\nnew mode 100755\n",
    "similarity index 100%\nrename from x\nrename to y\n",
    "similarity index 100%\ncopy from x\ncopy to y\n",
    "new file mode 100644\nindex 0000000..e69de29\n",
    "new file mode 100644\nindex 0000000..473a0f4\n",
    "deleted file mode 100644\nindex e69de29..0000000\n",
    "deleted file mode 100644\nindex d481b56..0000000\n--- a/x\n+++ /dev/null\n@@ -1 +0,0 @@\n-a\n",
    "deleted file mode 100644\nindex 1b2c3d4..0000000\nBinary files a/x and /dev/null differ\n",
    "deleted file mode 100644\nindex 1b2c3d4..0000000\n{binary_patch}",
  )

  expect parse("diff --git a/x b/x\n{first}").is_empty()
  expect parse("diff --git a/x b/x\n{first}{header}{hunk}") == parse("{header}{hunk}")
}

test "a binary change is kept, and hides none of the next file's lines" {
  body = each("Binary files a/x and b/x differ\n", binary_patch)
  first = "diff --git a/x b/x\nindex 1b2c3d4..d481b56 100644\n{body}"
  binary = FileDiff { path: "x", lines: [], is_binary: true }
  expect parse(first) == [binary]
  expect parse("{first}{header}{hunk}") == [binary] + parse("{header}{hunk}")
}

test "a binary patch needs each of its lines, even if another file follows" {
  var lines = binary_patch.lines()
  _ = lines.remove(each(1..lines.size))
  patch = lines.map(line => "{line}\n").join("")
  expect parse("diff --git a/x b/x\n{patch}{header}{hunk}") fails Malformed {
    problem: :short_patch,
    ..,
  }
}

fn binary_path(written: Str) -> Text { parse("diff --git {written}\n{binary_patch}")[0].path }

test binary_path {
  "a/./src//a.c b/./src//a.c"                           => "src/a.c"
  "a/a.c b/a.c\r"                                       => "a.c"
  "a/a.c b/a.c\nnew file mode 100644"                   => "a.c"
  "a/a.c b/a.c\nold mode 100644\nnew mode 100755"       => "a.c"
  `"a/caf\303\251.c" "b/caf\303\251.c"`                 => "café.c"
  "a/x b/b/y b/z.c\nrename from x\nrename to b/y b/z.c" => "b/y b/z.c"
  "x \"y \\t.c\"\ncopy from x\ncopy to \"y \\t.c\""     => "y \t.c"
  "a/old name.c b/a new name.c"                         => "a new name.c"
  `a/old name.c "b/caf\303\251.c"`                      => "café.c"
  "before/a.c src/a.c"                                  => "src/a.c"
}

test "a binary change's path is found, however much of it looks like a second path" {
  pieces = ["", "a/x", "b/x", " ", " b/x", " and "]
  path = "{each(pieces)}{each(pieces)}{each(pieces)}.c"
  expect binary_path(each("a/{path} b/{path}", "{path} {path}")) == path
}

expect binary_path(each("", "a/x", "a/x b/y b/z.c", `"a/\q" "b/\q"`)) fails Malformed {
  line_number: 1,
  problem: :bad_path,
  ..,
}

fn new_path(written: Str) -> Text {
  parse("diff --git a/x b/x\n--- /dev/null\n+++ {written}\n@@ -0,0 +1 @@\n+a\n")[0].path
}

test new_path {
  "b/./src//a.c"              => "src/a.c"
  "b/b/a.c"                   => "b/a.c"
  "src/a.c"                   => "src/a.c"
  "b/new name.c\t"            => "new name.c"
  "b/café.c"                  => "café.c"
  `"b/caf\303\251.c"`         => "café.c"
  "\"b/a \\303\\2511.c\"\t"   => "a é1.c"
  `"b/\"\\n\t\n\r\a\b\f\v\\"` => "\"\\n\t\n\r\u{7}\u{8}\u{c}\u{b}\\"
}

expect new_path(`"b/\377.c"`) == system.decode_file_name([0xff, '.', 'c'])

expect new_path(each(`"`, `"b/a`, `"b/a\"`, `"b/\q"`, `"b/\30"`, `"b/\400"`)) fails Malformed {
  line_number: 3,
  problem: :bad_path,
  ..,
}

expect parse(
  each("hello\n", "--- a.c\n+++ a.c\n", "diff --cc a.c\n", "\u{1b}[1mdiff --git a b\n")
) fails Malformed { line_number: 1, problem: :not_git_diff, .. }

test "a diff that's cut anywhere before the end of its first hunk is refused" {
  diff = each(
    "{header}{hunk}",
    "diff --git a/x b/x\nnew file mode 100644\nindex 0000000..d9c4f76\n--- /dev/null\n+++ b/x\n@@ -0,0 +1 @@\n+\n",
  )

  for size in 1..diff.size - 1 { expect parse(diff[..size]) fails Malformed { .. } }
}

// A file's part of a diff, in pieces. A diff looks whole only if it ends where a piece does.
table Section | pieces: List<Text> {
  edited      | ["{header}{hunk}", "@@ -9 +9 @@ f()\n-d\n+[1, 2]\n"]
  unended     | ["{header}@@ -1 +1 @@\n-a\n+b\n", "\\ No newline at end of file\n"]
  new_mode    | ["diff --git a/x b/x\nold mode 100644\nnew mode 100755\n"]
  empty       | ["diff --git a/x b/x\nnew file mode 100644\nindex 0000000..e69de29\n"]
  binary      | ["diff --git a/x b/x\nindex 1b2c3d4..d481b56 100644\nBinary files a/x and b/x differ\n"]
  literal     | ["diff --git a/x b/x\nindex 1b2c3d4..d481b56 100644\n{binary_patch}"]
  delta       | ["diff --git a/x b/x\nindex 1b2c3d4..d481b56 100644\n{delta_patch}"]
  deleted     | ["diff --git a/x b/x\ndeleted file mode 100644\n", "index 1b2c3d4..0000000\n", binary_patch]
}

const delta_patch = "GIT binary patch\ndelta 9\nzcmWO0IROJf48\nPcmZQ5$V\n\ndelta 7\nOcmZQ5Nl\n\n"

test "a diff is refused as cut short, wherever that would show" {
  ending = each("\n", "\r\n")
  pieces =
    (each(Section.all).pieces + each(Section.all).pieces).map(piece => piece.replace("\n", ending))
  var whole = ""
  for piece in pieces {
    for size in 1..piece.size {
      cut = whole + piece[..size]
      expect complaint(cut) is some(message) and message.contains("cut short")
    }

    whole.add(piece)
    expect complaint(whole) is none
  }
}

fn complaint(diff: Str) -> Text? {
  _ = parse(diff) catch e { return e.problem.message }
  none
}

test "a hunk has to have just the lines that it counts" {
  (body, line_number, problem) = each(
    (" a\n", 7, Problem.short_hunk),
    (" a\ndiff --git a/x b/x\n", 7, Problem.short_hunk),
    (" a\n@@ -5 +5 @@\n", 7, Problem.short_hunk),
    (" a\n+b\n+c\n", 8, Problem.short_hunk),
    (" a\n-b\n c\n", 8, Problem.short_hunk),
    (" a\n b\n+c\n", 8, Problem.not_git_diff),
  )

  found: Malformed? = {
    _ = parse("{header}@@ -1,2 +1,2 @@\n{body}")
    none
  } catch e {
    e
  }

  expect found == Malformed { line_number, problem, path: "a.c" }
}

test "a hunk's ranges have to be of lines that could exist" {
  ranges = each("-1 +0 @@", "-1 +1,-1 @@", "-1 +1", "-1 @@", "-1 +9223372036854775807,2 @@")
  expect parse("{header}@@ {ranges}\n a\n+b\n") fails Malformed { problem: :bad_range, .. }
}

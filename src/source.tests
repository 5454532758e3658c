// Draws a file as a character for each line: x if `holds` is true of it, and otherwise a dot.
fn picture(path: Str, lines: [Str], holds: fn(Line) -> Bool) -> Text {
  Source(path, lines.join("\n")).lines.map(line => if holds(line) { "x" } else { "." }).join("")
}

fn code(path: Str, lines: [Str]) -> Text { picture(path, lines, line => line.is_code()) }
fn excluded(lines: [Str]) -> Text { picture("a.c", lines, line => line.is_excluded) }

test "a last newline doesn't add a line" {
  expect Source("a.c", each("a\nb", "a\nb\n", "a\r\nb\r\n")).lines.map(line => line.text)
    == [copy "a".bytes, copy "b".bytes]
  expect Source("a.c", "").lines.size == 1
}

test "blank lines, comments and brackets aren't code" {
  expect code("a.c", ["int a;", "", "  // note", "\t});", "} // end", `} else {`, "#define A"])
    == "x....xx"
  expect code("a.py", ["# note", "a = 1 # note", "// b", "/* c"]) == ".xxx"
  expect code("a.clj", [";; note", "(f 1)", "))"]) == ".x."
  expect code(each("a.rs", "a.php", "a.ts"), ["// note", "-- a", "% b"]) == ".xx"
  expect code("a.lua", ["// a", "-- note", "% b"]) == "x.x"
  expect code("a.erl", ["// a", "-- b", "% note"]) == "xx."
  expect code("build.d/unknown", ["# a", "// b", " "]) == "xx."
}

test "a language's comments are known whatever the case of its extension" {
  expect code(each("OLD.CPP", "a.Cpp", "a.H"), ["/* one", "two */", "// note", "# a"]) == "...x"
  expect code(each("a.PY", "a.R", "a.r"), ["# note", "// b"]) == ".x"
}

test "a block comment hides only itself" {
  expect code("a.c", ["/* one", "two */", "/* a */ /* b */ f();", "/*", "*/ g();", "/*/", "*/"])
    == "..x.x.."
  expect code("a.c", [`glob("src/*");`, "f();"]) == "xx"
}

test "a string with a line that starts like a comment doesn't hide the rest of the file" {
  expect code("a.js", ["const headers = `", "/*", "  Cache-Control: no-store", "`;", "f();"])
    == "xxxxx"
}

test "a byte-order mark isn't code" {
  expect code("a.cs", ["\u{feff}/*", " * Licence", " */", "int a;"]) == "...x"
}

// A part of a JavaScript file, and which of its lines are code.
table Piece       | text: Str                    | picture: Str {
  statement       | "f();"                       | "x"
  bracket         | "});"                        | "."
  note            | "// a"                       | "."
  short_block     | "/* a */"                    | "."
  long_block      | "/**\n * a in src/*.js\n */" | "..."
  block_and_code  | "/* a\n */ f();"             | ".x"
  two_blocks      | "/* a\n */ /* b\n */"        | "..."
  code_and_block  | "f(/* a */ 1);"              | "x"
  glob            | "f('src/*');"                | "x"
  string_of_globs | "f(`\n/*.js\n  /*\n/a`);"    | "xxxx"
}

test "a line is code or not, whatever is around it" (
  first: Piece,
  rest: List<Piece>,
  has_byte_order_mark: Bool,
) {
  pieces = [first] + rest
  text = pieces.map(piece => piece.text).join("\n")
  expect code("a.js", [if has_byte_order_mark { "\u{feff}{text}" } else { text }])
    == pieces.map(piece => piece.picture).join("")
}

table Dialect   | path: Str | quote: Str | comment: Str {
  template      | "a.js"    | "`"        | "//"
  go            | "a.go"    | "`"        | "//"
  kotlin        | "a.kt"    | `"""`      | "//"
  dart          | "a.dart"  | "'''"      | "//"
  python        | "a.py"    | `"""`      | "#"
  python_single | "a.py"    | "'''"      | "#"
  elm           | "a.elm"   | `"""`      | "--"
}

// A line of a long string.
table Filling | text: Str {
  block_start | "/*"
  block_end   | "**/a.js"
  block       | "/* a */"
  slashes     | "// a"
  hash        | "# a"
  dashes      | "-- a"
  quotes      | `it's "a`
}

type Part =
  | long_string(List<Filling>)
  | empty_string
  | short_string
  | statement
  | note
  | trailing_note
  | block

// Returns each line, and whether it's code.
fn Part.lines(self, dialect: Dialect) -> List<(Text, Bool)> {
  (quote, comment) = (dialect.quote, dialect.comment)
  short = if quote.has('"') { "'" } else { `"` }
  match self {
    :long_string(fillings) => {
      inside = fillings.map(filling => "{filling.text}\n").join("")
      "f({short}{comment}{short}, {quote}\n{inside}{quote})".lines().map(line => (Text(line), true))
    }
    :empty_string => [("f({quote}{quote})", true)]
    :short_string => [("f({short}\\{short} {quote} */ /*{short})", true)]
    :statement => [("a = b / c", true)]
    :note => [("{comment} a {quote}", false)]
    :trailing_note => [("f() {comment} it's a {quote}", true)]
    :block if comment == "//" => [("/* a", false), (" * {quote}", false), (" */", false)]
    :block => [("", false)]
  }
}

test "a long string hides no code, and a quote in a comment or a short string opens nothing" (
  dialect: Dialect,
  first: Part,
  rest: List<Part>,
) {
  lines = ([first] + rest).flat_map(part => part.lines(dialect))
  expect Source(dialect.path, lines.map(line => "{line.0}\n").join("")).lines
      .map(line => line.is_code())
    == lines.map(line => line.1)
}

test "a false comment is code only in its own language" {
  lines = [`  #{f()}`, "#= a =# f()", "--[[ a ]] f()", "# a", "-- a"]
  expect code("a.rb", lines) == "x.x.x"
  expect code("a.jl", lines) == ".xx.x"
  expect code("a.lua", lines) == "xxxx."
  expect code("a.py", lines) == "..x.x"
  expect code("a.hs", lines) == "xx.x."
}

test "a line that's easy to misread neither opens a long string nor leaves one open" {
  (path, line, quote, note) = each(
    ("a.js", "f(`a\\``, `\\\\`)", "`", "// a"),
    ("a.js", "f(`$\{g(\{a: '`'}, `}`)}`)", "`", "// a"),
    ("a.js", "f(/[/`]/, /\\/*/)", "`", "// a"),
    ("a.js", "return /`/.test(a / b) / c", "`", "// a"),
    ("a.jsx", "<b>it's \{`a`}</b>", "`", "// a"),
    ("a.go", "f(`C:\\`, '`', `$\{`)", "`", "// a"),
    ("a.kt", `f("""${g("""a""")}""")`, `"""`, "// a"),
    ("a.py", `f('''"""''', """a\"""", """"a""")`, `"""`, "# a"),
    ("a.py", "f(`a)", `"""`, "# a"),
    ("a.jl", `#= """ =# f()`, `"""`, "# a"),
    ("a.elm", `{- """ -} f`, `"""`, "-- a"),
  )

  expect code(path, [line, note, "f({quote}", note, "{quote})", note, line, note]) == "x.xxx.x."
}

test "if a quote may have been misread, no comment below the first is trusted" {
  (path, above, start, end, below) = each(
    ("a.jsx", "<kbd>`</kbd>", "f(`a", "`)", "f()"),
    ("a.jsx", "<kbd>`</kbd>", "a = html`", "`", "<kbd>`</kbd>"),
    ("a.jsx", "<b>src/*</b>", "f(`", "`)", "f()"),
    ("a.jsx", "<b>src/*</b>", "f(`", "`)", "/* a */ f()"),
    ("a.kt", "f()", `f("""C:\""", """a`, `""", """C:\""")`, "f()"),
    ("a.cs", "f()", `f($"""" """`, `""" """")`, "f()"),
    ("a.swift", `f("""`, `\(g("""`, `"""))`, `""")`),
  )

  expect code(path, ["// a {start}", above, start, "// a", end, below, "// a"]) == ".xxxxxx"
}

test "the code between a string's /* and a later */ counts, and so does the line of that" {
  expect code("a.js", ["f(`", "/*", "`);", "// a", "f();", "// **/a.js", "// a"]) == "xxx.xx."
}

test "marks exclude a line or a section" {
  expect excluded(["a; // LCOV_EXCL_LINE", "b;"]) == "x."
  expect excluded(["a;", "b; // LCOV_EXCL_START", "c;", "// LCOV_EXCL_STOP", "d;"]) == ".xxx."
  expect excluded(["// LCOV_EXCL_START", "a; // LCOV_EXCL_STOP"]) == "x."
  expect excluded(["/* LCOV_EXCL_START */ a; /* LCOV_EXCL_STOP */", "b;"]) == "x."
  expect excluded(["a; // LCOV_EXCL_LINES", "b; // NOT_LCOV_EXCL_LINE"]) == ".."
}

test "branch marks leave the lines in" {
  lines = ["a; // LCOV_EXCL_BR_LINE", "b;", "// LCOV_EXCL_BR_START", "c;", "// LCOV_EXCL_BR_STOP"]
  expect picture("a.c", lines, line => line.are_branches_excluded) == "x.xxx"
  expect excluded(lines) == "....."
}

test "a mark without its partner excludes nothing" {
  (start, stop) = ("// LCOV_EXCL_START", "// LCOV_EXCL_STOP")
  lines = [stop, start, "a;", start, "b;", stop, start, "c;"]
  expect excluded(lines) == "...xxx.."
  expect Source("a.c", lines.join("\n")).stray_marks.map(stray => stray.line_number) == [1, 2, 7]
}

test "a mark is a whole word, with anything else around it" {
  (before, after) = (each("", "//", "# ", "/*", "LCOV_EXCL_LINES "), each("", " why", "*/", ": x"))
  expect excluded(["{before}LCOV_EXCL_LINE{after}"]) == "x"
  expect excluded([each("LCOV_EXCL_LINE2", "xLCOV_EXCL_LINE", "lcov_excl_line")]) == "."
}

test "a revision is the file's SHA-256, whatever its line endings" {
  expect Source("a.c", "abc").revision
    == "sha256:ba7816bf8f01cfea414140de5dae2223b00361a396177a9cb410ff61f20015ad"
  expect Source("a.c", "a\r\nb\r\n").revision == Source("b.c", "a\nb\n").revision
}

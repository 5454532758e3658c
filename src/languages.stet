// What the program knows of programming languages: their file names, and how they write comments.

// The marks around a block comment.
pub table Block | start: Str | end: Str {
  c             | "/*"       | "*/"
  julia         | "#="       | "=#"
  haskell       | `{-`       | `-}`
  lua           | "--[["     | "]]"
}

// The ways that comments and strings are written. `false_comment` starts like a line comment, but
// may have code in it or after it.
pub table Syntax | comment: Str | block: Block? | false_comment: Str? {
  slashes        | "//"         | :c            | none
  javascript     | "//"         | :c            | none
  hash           | "#"          | none          | none
  python         | "#"          | none          | none
  ruby           | "#"          | none          | `#{`
  julia          | "#"          | :julia        | "#="
  dashes         | "--"         | :haskell      | none
  lua            | "--"         | :lua          | "--[["
  percent        | "%"          | none          | none
  semicolon      | ";"          | none          | none
}

pub fn Syntax.has_slashes(self) -> Bool { @comment == "//" }

pub fn Syntax.starts_comment(self, text: [u8]) -> Bool {
  text.starts_with(@comment) and not @has_false_comment(text)
}

pub fn Syntax.has_false_comment(self, line: [u8]) -> Bool {
  @false_comment is some(start) and line[@before_comment(line).size..].starts_with(start)
}

pub fn Syntax.before_comment(self, line: [u8]) -> [u8] { line.cut_bytes(@comment).0 }

// Returns none if the path's extension isn't that of a known language, in any case of its letters.
pub fn syntax_of(path: Str) -> Syntax? {
  (_, extension) = path.cut_last('.')
  match (try extension).lower_ascii() {
    "c" | "h" | "cc" | "cpp" | "cxx" | "hh" | "hpp" | "hxx" | "m" | "mm" | "cu" => :slashes
    "js" | "jsx" | "mjs" | "cjs" | "ts" | "tsx" | "mts" | "cts" | "vue" | "svelte" => :javascript
    "rs" | "go" | "java" | "kt" | "scala" | "groovy" | "cs" | "fs" | "swift" | "dart" => :slashes
    "php" | "zig" | "sol" | "stet" => :slashes
    "pl" | "pm" | "ex" | "exs" | "nim" | "cr" | "r" => :hash
    "py" | "pyx" => :python
    "rb" => :ruby
    "jl" => :julia
    "lua" => :lua
    "hs" | "elm" | "adb" | "ads" => :dashes
    "erl" => :percent
    "clj" | "cljs" | "el" | "lisp" | "rkt" => :semicolon
    else => none
  }
}

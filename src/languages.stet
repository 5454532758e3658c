// What the program knows of programming languages: their file names, and which lines are code.
import ./long_strings

// The ways that comments and strings are written. `false_comment` starts like a line comment, but
// may have code in it or after it.
pub table Syntax | comment: Str | block: (Str, Str)? | false_comment: Str? {
  slashes        | "//"         | ("/*", "*/")       | none
  javascript     | "//"         | ("/*", "*/")       | none
  hash           | "#"          | none               | none
  python         | "#"          | none               | none
  ruby           | "#"          | none               | `#{`
  julia          | "#"          | ("#=", "=#")       | "#="
  dashes         | "--"         | (`{-`, `-}`)       | none
  lua            | "--"         | ("--[[", "]]")     | "--[["
  percent        | "%"          | none               | none
  semicolon      | ";"          | none               | none
}

pub fn Syntax.has_slashes(self) -> Bool { @comment == "//" }

pub fn Syntax.starts_comment(self, text: [u8]) -> Bool {
  text.starts_with(@comment) and not @has_false_comment(text)
}

fn Syntax.has_false_comment(self, line: [u8]) -> Bool {
  @false_comment is some(start) and line[@before_comment(line).size..].starts_with(start)
}

fn Syntax.before_comment(self, line: [u8]) -> [u8] { line.cut_bytes(@comment).0 }

// Returns none if the path's extension isn't that of a known language, in any case of its letters.
pub fn syntax_of(path: Str) -> Syntax? {
  (_, extension) = path.cut_last('.')
  match (try extension).lower_ascii() {
    "c" | "h" | "cc" | "cpp" | "cxx" | "hh" | "hpp" | "hxx" | "m" | "mm" | "cu" => :slashes
    "js" | "jsx" | "mjs" | "cjs" | "ts" | "tsx" | "mts" | "cts" | "vue" | "svelte" => :javascript
    "rs" | "go" | "java" | "kt" | "scala" | "groovy" | "cs" | "fs" | "swift" | "dart" => :slashes
    "php" | "zig" | "sol" | "stet" => :slashes
    "pl" | "pm" | "ex" | "exs" | "nim" | "cr" | "r" => :hash
    "py" | "pyx" => :python
    "rb" => :ruby
    "jl" => :julia
    "lua" => :lua
    "hs" | "elm" | "adb" | "ads" => :dashes
    "erl" => :percent
    "clj" | "cljs" | "el" | "lisp" | "rkt" => :semicolon
    else => none
  }
}

const byte_order_mark = "\u{feff}"
const punctuation = ascii_set(`{}()[];,`)

pub type Content =
  | plain_code
  | disguised_code  // it looks like a comment, but on account of a string or a false comment
  | no_code         // it has only comments and brackets

// Says what's on each line. Not every kind of string is known, so a block comment has to start a
// line with /*, and to be closed before another starts.
pub fn find_code(lines: [List<u8>], syntax: Syntax?) -> List<Content> {
  claim result.size == lines.size

  known = syntax else return lines.map(line => content_of_unknown(line))

  is_closed_below = find_closings(lines)
  is_quoted = long_strings.find_quoted(lines, known)
  var contents = List<Content>(), is_in_comment = false, was_opened_in_string = false
  for at, written in lines {
    line = skip_byte_order_mark(written)
    rest = if known.has_slashes() { skip_blocks(line, edit is_in_comment) } else { line }
    is_false_start = is_in_comment and not is_closed_below[at]
    if is_false_start { is_in_comment = false }

    is_plain = is_false_start or has_code(known.before_comment(rest))
    is_disguised = (is_quoted[at] and has_code(line))
      or (was_opened_in_string and has_code(known.before_comment(line)))
      or known.has_false_comment(line)
    contents.push(
      if is_plain { :plain_code } else if is_disguised { :disguised_code } else { :no_code }
    )
    was_opened_in_string = is_in_comment and (was_opened_in_string or is_quoted[at])
  }

  contents
}

fn content_of_unknown(line: [u8]) -> Content {
  if has_code(skip_byte_order_mark(line)) { :plain_code } else { :no_code }
}

fn skip_byte_order_mark(line: [u8]) -> [u8] { line.strip_prefix(byte_order_mark) else line }

// Says of each line whether a block comment that's open at its end is closed before another starts.
fn find_closings(lines: [List<u8>]) -> List<Bool> {
  var is_closed_below = List.filled(lines.size, false)
  for at in reverse 1..lines.size {
    (before, after) = lines[at].cut_bytes("*/")
    is_closed_below[at - 1] = if after is none {
      is_closed_below[at] and not before.trim_start().starts_with("/*")
    } else {
      not before.contains("/*")
    }
  }

  is_closed_below
}

fn has_code(text: [u8]) -> Bool {
  text.any(byte => not byte.is_space() and not punctuation.has(byte))
}

// Returns what follows the block comments at the start of `line`.
fn skip_blocks(line: [u8], edit is_in_comment: Bool) -> [u8] {
  var rest = line
  loop {
    if not is_in_comment { rest = rest.trim_start().strip_prefix("/*") else return rest }
    (_, after) = rest.cut_bytes("*/")
    is_in_comment = after is none
    rest = after else return rest[..0]
  }
}

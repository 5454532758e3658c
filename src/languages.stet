// What the program knows of programming languages: their file names, and which lines are code.

// The ways that comments are written. Only `slashes` has block comments.
pub table Syntax | comment: Str {
  slashes        | "//"
  hash           | "#"
  dashes         | "--"
  percent        | "%"
  semicolon      | ";"
}

// Returns none if the path's extension isn't that of a known language, in any case of its letters.
pub fn syntax_of(path: Str) -> Syntax? {
  (_, extension) = path.cut_last('.')
  match (try extension).lower_ascii() {
    "c" | "h" | "cc" | "cpp" | "cxx" | "hh" | "hpp" | "hxx" | "m" | "mm" | "cu" => :slashes
    "js" | "jsx" | "mjs" | "cjs" | "ts" | "tsx" | "mts" | "cts" | "vue" | "svelte" => :slashes
    "rs" | "go" | "java" | "kt" | "scala" | "groovy" | "cs" | "fs" | "swift" | "dart" => :slashes
    "php" | "zig" | "sol" | "stet" => :slashes
    "py" | "pyx" | "rb" | "pl" | "pm" | "ex" | "exs" | "jl" | "nim" | "cr" | "r" => :hash
    "lua" | "hs" | "elm" | "adb" | "ads" => :dashes
    "erl" => :percent
    "clj" | "cljs" | "el" | "lisp" | "rkt" => :semicolon
    else => none
  }
}

const byte_order_mark = "\u{feff}"
const punctuation = ascii_set(`{}()[];,`)

// Says of each line whether it has more than comments and brackets. So that a string can't hide the
// code below it, a block comment has to start a line, and to be closed before another starts.
pub fn find_code(lines: [List<u8>], syntax: Syntax?) -> List<Bool> {
  claim result.size == lines.size

  is_closed_below = find_closings(lines)
  var is_code = List<Bool>(), is_in_comment = false
  for at, written in lines {
    line = written.strip_prefix(byte_order_mark) else written[..]
    rest = if syntax is some(:slashes) { skip_blocks(line, edit is_in_comment) } else { line }
    is_false_start = is_in_comment and not is_closed_below[at]
    if is_false_start { is_in_comment = false }
    is_code.push(is_false_start or has_code(rest, syntax))
  }

  is_code
}

// Says of each line whether a block comment that's open at its end is closed before another starts.
fn find_closings(lines: [List<u8>]) -> List<Bool> {
  var is_closed_below = List.filled(lines.size, false)
  for at in reverse 1..lines.size {
    (before, after) = lines[at].cut_bytes("*/")
    is_closed_below[at - 1] = if after is none {
      is_closed_below[at] and not before.trim_start().starts_with("/*")
    } else {
      not before.contains("/*")
    }
  }

  is_closed_below
}

fn has_code(line: [u8], syntax: Syntax?) -> Bool {
  uncommented = if syntax is some(known) { line.cut_bytes(known.comment).0 } else { line }
  uncommented.any(byte => not byte.is_space() and not punctuation.has(byte))
}

// Returns what follows the block comments at the start of `line`.
fn skip_blocks(line: [u8], edit is_in_comment: Bool) -> [u8] {
  var rest = line
  loop {
    if not is_in_comment { rest = rest.trim_start().strip_prefix("/*") else return rest }
    (_, after) = rest.cut_bytes("*/")
    is_in_comment = after is none
    rest = after else return rest[..0]
  }
}

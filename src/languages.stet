// What the program knows of programming languages: their file names, and which lines are code.

// The ways that comments are written. Only `slashes` has block comments.
pub table Syntax | comment: Str {
  slashes        | "//"
  hash           | "#"
  dashes         | "--"
  percent        | "%"
  semicolon      | ";"
}

// Returns none if the path's extension isn't that of a known language.
pub fn syntax_of(path: Str) -> Syntax? {
  (_, extension) = path.cut_last('.')
  match try extension {
    "c" | "h" | "cc" | "cpp" | "cxx" | "hh" | "hpp" | "hxx" | "m" | "mm" | "cu" => :slashes
    "js" | "jsx" | "mjs" | "cjs" | "ts" | "tsx" | "mts" | "cts" | "vue" | "svelte" => :slashes
    "rs" | "go" | "java" | "kt" | "scala" | "groovy" | "cs" | "fs" | "swift" | "dart" => :slashes
    "php" | "zig" | "sol" | "stet" => :slashes
    "py" | "pyx" | "rb" | "pl" | "pm" | "ex" | "exs" | "jl" | "nim" | "cr" | "r" | "R" => :hash
    "lua" | "hs" | "elm" | "adb" | "ads" => :dashes
    "erl" => :percent
    "clj" | "cljs" | "el" | "lisp" | "rkt" => :semicolon
    else => none
  }
}

const punctuation = ascii_set(`{}()[];,`)

// Says of each line whether it has more than comments and brackets. A block comment is only
// recognized at the start of a line, so that a string such as "src/*" can't hide the code below it.
pub fn find_code(lines: [List<u8>], syntax: Syntax?) -> List<Bool> {
  claim result.size == lines.size

  var is_code = List<Bool>(), is_in_comment = false
  for line in lines {
    rest = if syntax is some(:slashes) { skip_blocks(line, edit is_in_comment) } else { line[..] }
    is_code.push(has_code(rest, syntax))
  }

  is_code
}

fn has_code(line: [u8], syntax: Syntax?) -> Bool {
  uncommented = if syntax is some(known) { line.cut_bytes(known.comment).0 } else { line }
  uncommented.any(byte => not byte.is_space() and not punctuation.has(byte))
}

// Returns what follows the block comments at the start of `line`.
fn skip_blocks(line: [u8], edit is_in_comment: Bool) -> [u8] {
  var rest = line
  loop {
    if not is_in_comment { rest = rest.trim_start().strip_prefix("/*") else return rest }
    (_, after) = rest.cut_bytes("*/")
    is_in_comment = after is none
    rest = after else return rest[..0]
  }
}

// Guesses where a function ends, since most tools give only its first line.
import ./source { Line }

const brackets = ascii_set(`{})]`)

// A function goes on while its braces are open, or while the code is indented further, or is a
// bracket or an `end` that lines up with its start. It never takes in the next function that isn't
// indented further. `first_lines` has the first line of each function in the file.
pub fn guess_last_line(first_line: Int, lines: [Line], first_lines: Set<Int>) -> Int {
  claim first_line <= result

  first = lines[first_line - 1]
  depth = indentation(first)
  var last_line = first_line
  var open = if is_short_arrow(first.text) { 0 } else { braces_open_after(0, first.text) }
  var if_never_closed: Int? = none  // where indentation alone would have ended it
  for at in first_line..lines.size {
    line = lines[at]
    text = line.text.trim()
    is_bracket = text == "end" or (text.first() is some(byte) and brackets.has(byte))
    if not is_bracket and not shows_nesting(line) { continue }

    is_closer = indentation(line) <= depth and text.starts_with("}")
    if indentation(line) <= depth and first_lines.has(at + 1) {
      if is_closer and open > 0 { return at + 1 }
      break
    }

    if indentation(line) < depth or (indentation(line) == depth and not is_bracket) {
      if open == 0 { break }
      if_never_closed = if_never_closed else last_line
    }

    last_line = at + 1
    open = braces_open_after(open, text)
    if open == 0 { if_never_closed = none }
    if open == 0 and is_closer and has_only_brackets(line) { break }
  }

  if_never_closed else last_line
}

fn indentation(line: Line) -> Int { line.text.size - line.text.trim_start().size }

// Says whether a line's indentation shows how deeply it's nested. Disguised code counts as code,
// but like the comment that it resembles, it may stand at any margin.
fn shows_nesting(line: Line) -> Bool {
  line.content is :plain_code and not may_stick_out(line.text.trim())
}

// This is for a line that starts with a bracket. It's true of `});` but not of `} else {`, and
// takes no notice of anything that looks like a comment.
fn has_only_brackets(line: Line) -> Bool { line.content is not :plain_code }

// In `if (xs.some(x => x.ok)) {`, the brace isn't the function's.
fn is_short_arrow(text: [u8]) -> Bool { text.contains("=>") and not text.trim().ends_with("=> \{") }

// C's conditionals and Rust's `where` may come before a function's brace, and aren't indented.
fn may_stick_out(text: [u8]) -> Bool {
  directive = text.strip_prefix("#") else return text == "where"
  directive.words().first() is some("if" | "ifdef" | "ifndef" | "elif" | "else" | "endif")
}

// Passes over what's in quotes or a // comment, and any } that closes an earlier function's brace.
// The lexer in long_strings.stet follows quotes too, but from the top of a file in a known
// language. This needs only the one line, of any file, and a mistake here can't change which lines
// count.
fn braces_open_after(before: Int, text: [u8]) -> Int {
  var open = before, quote: u8? = none, is_escaped = false
  for at, byte in text {
    if is_escaped or byte == '\\' {
      is_escaped = not is_escaped
    } else if quote is some(opener) {
      if byte == opener { quote = none }
    } else {
      match byte {
        '"' | '\'' => quote = byte
        '{' => open += 1
        '}' => open = max(open - 1, 0)
        '/' if text[at..].starts_with("//") => break
        else => {}
      }
    }
  }

  open
}

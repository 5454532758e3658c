// Tells which of a source file's lines are code.
import ./block_comments { BlockComments }
import ./languages { Syntax }
import ./long_strings

const byte_order_mark = "\u{feff}"
const punctuation = ascii_set(`{}()[];,`)

pub type Content =
  | plain_code
  | disguised_code  // it looks like a comment, but on account of a string or a false comment
  | no_code         // it has only comments and brackets

pub fn Content.is_code(self) -> Bool { self is not :no_code }

// Where a line starts, as far as that can make a comment's text count as code.
type Setting =
  | ordinary
  | long_string
  | false_block  // after a /* that's in a long string, and before the next */

// Says what's on each line.
pub fn find_code(lines: [List<u8>], syntax: Syntax?) -> List<Content> {
  claim result.size == lines.size

  known = syntax else return lines.map(line => content_of_unknown(line))

  is_quoted = long_strings.find_quoted(lines, known)
  var blocks = BlockComments(lines), setting = Setting.ordinary, contents = List<Content>()
  for at, written in lines {
    setting = next_setting(setting, is_quoted[at], blocks.is_open)
    line = skip_byte_order_mark(written)
    after_blocks = if known.block is some(:c) { blocks.skip(at, line) } else { line }
    contents.push(content_of(line, after_blocks, setting, known))
  }

  contents
}

// Returns a line's setting, given that of the line above.
table next_setting(above: Setting, is_quoted: Bool, is_in_block: Bool) -> Setting {
  _                            | true  | _    => :long_string
  :long_string or :false_block | false | true => :false_block
  _                            | _     | _    => :ordinary
}

fn content_of(line: [u8], after_blocks: [u8], setting: Setting, syntax: Syntax) -> Content {
  if has_code(syntax.before_comment(after_blocks)) { return :plain_code }

  is_disguised = match setting {
    :ordinary => false
    :long_string => has_code(line)
    :false_block => has_code(syntax.before_comment(line))
  }

  if is_disguised or syntax.has_false_comment(line) { :disguised_code } else { :no_code }
}

fn content_of_unknown(line: [u8]) -> Content {
  if has_code(skip_byte_order_mark(line)) { :plain_code } else { :no_code }
}

fn skip_byte_order_mark(line: [u8]) -> [u8] { line.strip_prefix(byte_order_mark) else line }

fn has_code(text: [u8]) -> Bool {
  text.any(byte => not byte.is_space() and not punctuation.has(byte))
}

// Finds a source file's long strings, which are those in backticks or triple quotes. Comments,
// short strings and regular expressions are followed only because a quote in them opens nothing.
// block_comments.stet says why it reads block comments in its own way.
import ./languages { Block, Syntax }

table Quote | text: Str {
  backtick  | "`"
  double    | `"""`
  single    | "'''"
}

fn Quote.is_used_in(self, syntax: Syntax) -> Bool { self is not :backtick or syntax.has_slashes() }

fn has_long_quote(text: [u8], syntax: Syntax) -> Bool {
  Quote.all.any(quote => quote.is_used_in(syntax) and text.contains(quote.text))
}

// Says of each line whether it may start inside a long string. One quote that's misread turns the
// rest of a file inside out. So at any sign of that, every line below the first quote may.
pub fn find_quoted(lines: [List<u8>], syntax: Syntax) -> List<Bool> {
  var is_quoted = List.filled(lines.size, false)
  first = lines.find_where(line => {
    has_long_quote(line, syntax) and not syntax.starts_comment(line.trim_start())
  }) else return is_quoted

  var lexer = Lexer { syntax }
  for at, line in lines {
    is_quoted[at] = not lexer.open.is_empty()
    lexer.read_line(line)
  }

  if lexer.is_in_doubt() { List.filled_by(lines.size, at => at > first) } else { is_quoted }
}

// A brace is that of a ${ in a string, or one in the code that follows.
type Opening = string(Quote) | brace

data OpenComment { block: Block, has_long_quote: Bool = false }

type Lexer {
  syntax: Syntax,
  open: List<Opening> = [],
  comment: OpenComment? = none,
  has_guessed: Bool = false,
}

// This is for the end of the file, where nothing should be open.
fn Lexer.is_in_doubt(self) -> Bool {
  @has_guessed or not @open.is_empty() or @comment?.has_long_quote == true
}

fn Lexer.read_line(edit self, line: [u8]) {
  var at = 0
  while at < line.size {
    (before, rest) = (line[..at], line[at..])
    if @comment is not none {
      at += @read_in_comment(rest)
    } else if @open.last() is some(:string(quote)) {
      at += @read_in_string(before, rest, quote)
    } else if @syntax.block is some(block) and rest.starts_with(block.start) {
      @comment = OpenComment { block }
      at += block.start.size
    } else if rest.starts_with(@syntax.comment) {
      return
    } else {
      at += @read_in_code(before, rest)
    }
  }
}

// This and the next two return how many bytes they read.
fn Lexer.read_in_comment(edit self, rest: [u8]) -> Int {
  edit comment = @comment else panic("a comment is open")
  (inside, after) = rest.cut_bytes(comment.block.end)

  // If a C comment starts, then perhaps this one was only text, as in <b>src/*</b>.
  if comment.has_long_quote and inside.trim_start().starts_with(Block.c.start) {
    @has_guessed = true
  }

  if has_long_quote(inside, @syntax) { comment.has_long_quote = true }

  code = after else return rest.size
  @comment = none
  rest.size - code.size
}

fn Lexer.read_in_string(edit self, before: [u8], rest: [u8], quote: Quote) -> Int {
  if rest.starts_with(quote.text) {
    if @is_odd_triple(before, rest) or looks_like_start(before, rest, quote) { @has_guessed = true }
    _ = @open.pop()
    return quote.text.size
  }

  is_raw = quote is :backtick and @syntax is not :javascript
  if is_raw { return 1 }

  if @syntax.has_slashes() and rest.starts_with(`${`) {
    @open.push(:brace)
    return 2
  }

  if rest[0] != '\\' { return 1 }

  // In triple quotes, a backslash escapes the quote in Java, but not in Kotlin.
  if rest[1..].starts_with(quote.text) and @syntax is not :javascript | :python {
    @has_guessed = true
  }

  2
}

fn Lexer.read_in_code(edit self, before: [u8], rest: [u8]) -> Int {
  match rest[0] {
    '`' | '"' | '\'' => {
      quote = Quote.all.first_where(
        each => each.is_used_in(@syntax) and rest.starts_with(each.text)
      ) else return short_size(rest)
      if @is_odd_triple(before, rest) { @has_guessed = true }
      @open.push(:string(quote))
      return quote.text.size
    }
    '/' if @syntax is :javascript and starts_regex(before, rest) => return short_size(rest)
    '\\' => return 2
    '{' if not @open.is_empty() => @open.push(:brace)
    '}' => _ = @open.pop()
    else => {}
  }

  1
}

// Languages differ on which three of four quotes count, and C#'s @""" starts a short string.
fn Lexer.is_odd_triple(self, before: [u8], rest: [u8]) -> Bool {
  if rest[0] == '`' or @syntax is :python { return false }
  quotes = rest.find_where(byte => byte != rest[0]) else rest.size
  quotes % 3 != 0 or before.ends_with("@")
}

const letters = ascii_set_where(byte => byte.is_letter())

// Says whether a quote that ought to close a string stands where one would open, as in `a = f"""`
// at the end of a line. Then the strings may be nested, or the first may never have started.
fn looks_like_start(before: [u8], rest: [u8], quote: Quote) -> Bool {
  rest.trim_end().size == quote.text.size
    and not before.contains(quote.text)
    and before.trim_end_chars(letters).trim_end().last() is some('=' | '(' | '[' | '{' | ',')
}

const before_operand = ascii_set(`(,=:[!&|?{;>`)

// A slash that divides follows an operand, and has a space on both sides or on neither.
fn starts_regex(before: [u8], rest: [u8]) -> Bool {
  previous = before.trim_end().last() else return true
  before_operand.has(previous)
    or (before.ends_with(" ") and rest.get(1) is not some(' ' | '=' | '>'))
}

// Returns the size of the short string or the regular expression that starts `text`. If that isn't
// closed, it's just one byte, such as an apostrophe.
fn short_size(text: [u8]) -> Int {
  var at = 1, is_in_class = false
  while at < text.size {
    if text[at] == text[0] and not is_in_class { return at + 1 }
    if text[0] == '/' and text[at] is '[' | ']' { is_in_class = text[at] == '[' }
    at += if text[at] == '\\' { 2 } else { 1 }
  }

  1
}

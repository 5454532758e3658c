// Reads what `git diff` writes.
import system
import ./file_paths

// An added line or a line of context. Its number is from 1, and its text has no line ending.
pub data NewLine { number: Int, text: List<u8>, is_added: Bool }

// What a diff shows of one file, as that is after the change. A binary change shows no lines.
pub data FileDiff { path: Text, lines: List<NewLine>, is_binary: Bool = false }

pub table Problem | message: Str {
  not_git_diff    | "this isn't what git diff writes"
  bad_path        | "expected a path, quoted as git quotes it"
  no_hunk         | "expected a hunk, so the diff may have been cut short"
  bad_range       | "expected @@ -LINE,COUNT +LINE,COUNT @@"
  short_hunk      | "a hunk is cut short"
  short_patch     | "a binary patch is cut short"
  short_line      | "the last line has no newline, so the diff is cut short"
}

// `path` is the file whose part of the diff was being read, if that's known.
pub data Malformed { line_number: Int, problem: Problem, path: Text? }

// Returns the files that have hunks or a binary change, apart from those that are deleted.
pub fn parse(diff: [u8]) -> List<FileDiff> {
  // Git ends every line, even one that has no newline in its file.
  claim if succeeds { diff.is_empty() or diff.last() == '\n' }

  if diff.last() is some(byte) and byte != '\n' {
    fail Malformed {
      line_number: diff.count(each => each == '\n') + 1,
      problem: :short_line,
      path: none,
    }
  }

  var parser = Parser { rest: diff }, files = List<FileDiff>()
  while parser.peek() is some(line) {
    if line.is_empty() {
      parser.advance()
    } else if take parser.read_file() is some(file) {
      files.push(file)
    }
  }

  files
}

// `line_number` is that of the first line in `rest`.
type Parser { rest: [u8], line_number: Int = 1, path: Text? = none }

fn Parser.peek(self) -> [u8]? {
  if @rest.is_empty() { return none }
  line = @rest.cut('\n').0
  line.strip_suffix("\r") else line
}

fn Parser.advance(edit self) {
  @rest = @rest.cut('\n').1 else @rest[..0]
  @line_number += 1
}

// Returns the rest of the next line, if that starts with `prefix`.
fn Parser.after(self, prefix: Str) -> [u8]? { (try @peek()).strip_prefix(prefix) }

// Moves past the next line, if that starts with `prefix`.
fn Parser.skip(edit self, prefix: Str) -> Bool {
  if not @rest.starts_with(prefix) { return false }
  @advance()
  true
}

fn Parser.malformed(self, problem: Problem) -> Malformed {
  Malformed { line_number: @line_number, problem, path: @path }
}

const file_start = "diff --git "
const no_file = "/dev/null"

fn Parser.read_file(edit self) -> FileDiff? {
  header = @read_header()
  if @skip_binary() {
    if header.is_deleted { return none }
    named = header.new_path
      else fail Malformed { line_number: header.line_number, problem: :bad_path, path: none }
    path = file_paths.simplify(system.decode_file_name(named))
    return FileDiff { path, lines: [], is_binary: true }
  }

  if header.may_end and @after("--- ") is none { return none }

  old_path = @read_path("--- ")
  new_path = @read_path("+++ ")
  is_deleted = new_path == no_file
  path = if is_deleted { old_path.trim_prefix("a/") } else { new_path.trim_prefix("b/") }
  @path = path

  var lines = @read_hunk()
  while @rest.starts_with("@@") { lines.append(@read_hunk()) }
  if is_deleted { none } else { FileDiff { path: file_paths.simplify(path), lines } }
}

// Each of these header lines tells of a change that needs no hunk.
const whole_changes: List<Text> = ["new mode ", "deleted file mode ", "rename to ", "copy to "]

const other_headers: List<Text> = [
  "old mode ",
  "new file mode ",
  "rename from ",
  "copy from ",
  "similarity index ",
  "dissimilarity index ",
  "index ",
]

// Git's names for an empty file, by SHA-1 and by SHA-256.
const empty_blobs: List<Text> = [
  "e69de29bb2d1d6434b8b29ae775ad8c2e48c5391",
  "473a0f4c3be8a93681a267e3b1e9a7dcda1185436fe141f7749120a303721813",
]

data Header {
  line_number: Int,
  new_path: List<u8>?,  // for a binary change, which has no +++ line
  is_deleted: Bool = false,
  may_end: Bool = false,  // whether the file's part of the diff may end with its header
}

fn Parser.read_header(edit self) -> Header {
  paths = @after(file_start) else fail @malformed(:not_git_diff)
  var header = Header { line_number: @line_number, new_path: second_path(paths) }
  @path = none
  @advance()

  while @peek() is some(line) {
    if whole_changes.any(start => line.starts_with(start)) or is_index_of_empty_file(line) {
      header.may_end = true
    } else if not other_headers.any(start => line.starts_with(start)) {
      break
    }

    if line.starts_with("deleted file mode ") { header.is_deleted = true }
    if (line.strip_prefix("rename to ") else line.strip_prefix("copy to ")) is some(target) {
      header.new_path = unquote(target)
    }

    @advance()
  }

  header
}

// Reads "a/x.c b/x.c". Git doesn't quote a path for its spaces, so any of them may part the two.
fn second_path(paths: [u8]) -> List<u8>? {
  gap = try (gap_between_namesakes(paths) else only_gap(paths))
  (first, second) = (paths[..gap], paths[gap + 1..])
  path = try unquote(second)

  // With --no-prefix the two are the same, and a leading b/ is a real folder.
  if first == second { path } else { copy (path.strip_prefix("b/") else path) }
}

// Finds the space between two paths that differ in nothing but their prefixes.
fn gap_between_namesakes(paths: [u8]) -> Int? {
  middle = paths.size / 2
  (first, second) = (paths[..middle], try paths[middle..].strip_prefix(" "))
  if (first.cut('/').1 else first) == (second.cut('/').1 else second) { middle } else { none }
}

// Finds the space between any two paths, as from `git diff --no-index`, if just one could be it.
fn only_gap(paths: [u8]) -> Int? {
  for start in [` "b/`, " b/", " "] {
    if paths.split_bytes(start) is [first, _] { return first.size }
  }

  none
}

fn is_index_of_empty_file(line: [u8]) -> Bool {
  line.starts_with("index ")
    and line.cut_bytes("..").1 is some(name)
    and not name.is_empty()
    and empty_blobs.any(blob => blob.bytes.starts_with(name))
}

fn Parser.skip_binary(edit self) -> Bool {
  if not @skip("GIT binary patch") { return @skip("Binary files ") }
  @skip_block()  // the change
  @skip_block()  // its reverse
  true
}

// A block of a binary patch is its size, its data in lines that have no space, and a blank line.
fn Parser.skip_block(edit self) {
  if not (@skip("literal ") or @skip("delta ")) { fail @malformed(:short_patch) }
  if not @skip_data() { fail @malformed(:short_patch) }
  while @skip_data() {}
  if @peek() is not some([]) { fail @malformed(:short_patch) }
  @advance()
}

fn Parser.skip_data(edit self) -> Bool {
  if not (@peek() is some(line) and not line.is_empty() and not line.has(' ')) { return false }
  @advance()
  true
}

fn Parser.read_path(edit self, prefix: Str) -> Text {
  // Git puts a tab after a path that has a space.
  (written, _) = (@after(prefix) else fail @malformed(:no_hunk)).cut('\t')
  path = system.decode_file_name(unquote(written) else fail @malformed(:bad_path))
  @advance()
  path
}

// Git writes a path that has unusual bytes as a string in C.
fn unquote(written: [u8]) -> List<u8>? {
  quoted = written.strip_prefix(`"`) else return copy written
  var rest = try quoted.strip_suffix(`"`), path = List<u8>()
  loop {
    (plain, after) = rest.cut('\\')
    path.extend(plain)
    escape = after else return path
    if `abtnvfr"\`.find(try escape.first()) is some(at) {
      path.push("\u{7}\u{8}\t\n\u{b}\u{c}\r\"\\"[at])
      rest = escape[1..]
    } else {
      path.push(try u8.of(try (try escape.slice(0, 3)).parse_digits(8)))
      rest = escape[3..]
    }
  }
}

// Only a hunk's counts say where it ends, since an added "++ i;" looks like a file's header.
fn Parser.read_hunk(edit self) -> List<NewLine> {
  ranges = @after("@@ ") else fail @malformed(:no_hunk)
  (before, after) = parse_ranges(ranges) else fail @malformed(:bad_range)
  @advance()

  var lines = List<NewLine>(), old_count = 0
  while old_count < before.count or lines.size < after.count {
    line = @peek() else fail @malformed(:short_hunk)

    // With diff.suppressBlankEmpty, an empty line of context has no space before it.
    (mark, text) = if line.is_empty() { (u8(' '), line) } else { (line[0], line[1..]) }
    if mark is not ' ' | '-' | '+' { fail @malformed(:short_hunk) }
    if mark != '+' {
      if old_count == before.count { fail @malformed(:short_hunk) }
      old_count += 1
    }

    if mark != '-' {
      if lines.size == after.count { fail @malformed(:short_hunk) }
      lines.push(NewLine { number: after.first + lines.size, text, is_added: mark == '+' })
    }

    @advance()
    _ = @skip(`\ `)  // No newline at end of file
  }

  lines
}

data Range { first: Size, count: Size }

// Reads "-1,5 +1,10 @@", which may have a heading after it.
fn parse_ranges(text: [u8]) -> (Range, Range)? {
  (ranges, some(_)) = text.cut_bytes(" @@") else return none
  (before, after) = (try ranges.strip_prefix("-")).cut_bytes(" +")
  (try parse_range(before), try parse_range(try after))
}

fn parse_range(text: [u8]) -> Range? {
  (first_digits, count_digits) = text.cut(',')
  first = try Size.of(try first_digits.parse_digits(10))
  count = try Size.of(try (count_digits else "1".bytes).parse_digits(10))
  if first == 0 and count > 0 { none } else { Range { first, count } }
}

// Reads and writes LCOV tracefiles. Each holds one record for each source file that a job loaded.
import system
import ./coverage { Branch, Hit, Point }

pub data Function { first_line: Int, last_line: Int?, name: Text }

// The MD5 of a source line in base64 or hex, which some tools write after the line's count.
pub data Checksum { line: Int, md5: Text }

pub data Record {
  path: Text,           // as the job spelled it
  suite: Text? = none,  // from the last TN line
  versions: List<Text> = [],
  hits: List<Hit> = [],
  functions: List<Function> = [],
  checksums: List<Checksum> = [],
  start: Int = 0,  // the offset of its SF line in the tracefile
  end: Int = 0,    // the offset of its end_of_record line
}

pub table Problem  | message: Str {
  not_lcov         | "this isn't a line of an LCOV tracefile"
  outside_record   | "expected an SF line before this one"
  unfinished       | "a record has no end_of_record, so the file may have been cut short"
  no_path          | "expected SF:PATH"
  bad_line         | "expected DA:LINE,COUNT"
  bad_branch       | "expected BRDA:LINE,BLOCK,BRANCH,COUNT"
  bad_function     | "expected FN:LINE,NAME or FNL:INDEX,LINE"
  bad_calls        | "expected FNDA:COUNT,NAME or FNA:INDEX,COUNT,NAME"
  unknown_function | "no FN or FNL line before this one declares the function"
}

pub data Malformed { line_number: Int, problem: Problem }

pub fn parse(tracefile: [u8]) -> List<Record> {
  var parser = Parser {}, records = List<Record>(), line_number = 0
  var at = if tracefile.starts_with("\u{feff}") { 3 } else { 0 }
  for line in tracefile[at..].split('\n') {
    line_number += 1
    finished = parser.read(line.trim(), at) catch problem {
      fail Malformed { line_number, problem }
    }

    if take finished is some(record) { records.push(record) }
    at += line.size + 1
  }

  if parser.open is not none { fail Malformed { line_number, problem: :unfinished } }

  records
}

pub data Header { suite: Text?, path: Text, version: Text }

// Writes a record with a new header. `original` is the record's part of its tracefile.
pub fn write(edit output: List<u8>, header: Header, original: [u8]) {
  lines = "TN:{header.suite else ""}\nSF:{header.path}\nVER:{header.version}\n"
  output.extend(system.raw_name_bytes(lines))
  for line in original.split('\n') {
    entry = line.trim()
    if entry.cut(':').0 is "" | "TN" | "SF" | "VER" { continue }
    output.extend(entry)
    output.push('\n')
  }

  output.extend("end_of_record\n")
}

type Parser { suite: Text? = none, open: OpenRecord? = none }

// Returns the record that `line` ends, if it ends one. `at` is the line's offset.
fn Parser.read(edit self, line: [u8], at: Int) -> Record? {
  if line.is_empty() or line.starts_with("#") { return none }
  if line == "end_of_record" {
    var finished = @open.take() else fail Problem.outside_record
    finished.record.end = at
    return finished.record
  }

  (tag, some(value)) = line.cut(':') else fail Problem.not_lcov
  if tag.is_empty() or not tag.all(byte => byte is 'A'..='Z') { fail Problem.not_lcov }

  if tag == "TN" {
    @suite = if value.is_empty() { none } else { system.decode_file_name(value.trim()) }
  } else if tag == "SF" {
    if @open is not none { fail Problem.unfinished }
    if value.is_empty() { fail Problem.no_path }
    @open = OpenRecord {
      record: Record { path: system.decode_file_name(value), suite: @suite, start: at },
    }
  } else {
    edit open = @open else fail Problem.outside_record
    open.read(tag, value)
  }

  none
}

// The functions that share a name, as a file's constructors do. Their FNDA lines come in the same
// order as their FN lines.
type Namesakes { first_lines: List<Int> = [], counted: Size = 0 }

type OpenRecord {
  record: Record,
  by_name: Map<Text, Namesakes> = Map(),
  by_index: Map<Int, Function> = Map(),
}

fn OpenRecord.read(edit self, tag: [u8], value: [u8]) {
  match tag {
    "DA" => @read_line(value)
    "BRDA" => @read_branch(value)
    "FN" => @read_function(value)
    "FNDA" => @read_calls(value)
    "FNL" => @read_indexed_function(value)
    "FNA" => @read_indexed_calls(value)
    "VER" => if not value.is_empty() { @record.versions.push(system.decode_file_name(value)) }
    else => {}  // Totals such as LF and LH are worked out again after the merge.
  }
}

// Some tools put code that they made up on line 0. It's in no source file, so it's dropped.
fn OpenRecord.add_hit(edit self, take point: Point, is_reached: Bool) {
  if point.line_number() > 0 { @record.hits.push(Hit { point, is_reached }) }
}

fn OpenRecord.add_function(edit self, take function: Function) {
  @add_hit(:function(function.first_line), false)
  if function.first_line > 0 { @record.functions.push(function) }
}

// DA:LINE,COUNT[,CHECKSUM]
fn OpenRecord.read_line(edit self, value: [u8]) {
  (line, rest) = leading_number(value) else fail Problem.bad_line
  (count, checksum) = rest.cut(',')
  @add_hit(:line(line), is_positive(count) else fail Problem.bad_line)
  if checksum is some(md5) and line > 0 {
    @record.checksums.push(Checksum { line, md5: md5.utf8_lossy() })
  }
}

// BRDA:LINE,BLOCK,BRANCH,COUNT, where BRANCH may be an expression with commas in it.
fn OpenRecord.read_branch(edit self, value: [u8]) {
  (line, rest) = leading_number(value) else fail Problem.bad_branch
  (name, some(count)) = rest.cut_last(',') else fail Problem.bad_branch
  if not name.has(',') { fail Problem.bad_branch }

  is_reached = count != "-" and (is_positive(count) else fail Problem.bad_branch)
  @add_hit(:branch(Branch { line, name: system.decode_file_name(name) }), is_reached)
}

// FN:FIRST_LINE[,LAST_LINE],NAME
fn OpenRecord.read_function(edit self, value: [u8]) {
  (first_line, rest) = leading_number(value) else fail Problem.bad_function
  end = leading_number(rest)
  name = system.decode_file_name(end?.1 else rest)
  @by_name.get_or_insert(name, Namesakes {}).first_lines.push(first_line)
  @add_function(Function { first_line, last_line: end?.0, name })
}

// FNDA:COUNT,NAME
fn OpenRecord.read_calls(edit self, value: [u8]) {
  (count, some(name)) = value.cut(',') else fail Problem.bad_calls
  edit namesakes = @by_name.get(system.decode_file_name(name)) else fail Problem.unknown_function
  first_line = namesakes.first_lines[namesakes.counted % namesakes.first_lines.size]
  namesakes.counted += 1
  @add_hit(:function(first_line), is_positive(count) else fail Problem.bad_calls)
}

// FNL:INDEX,FIRST_LINE[,LAST_LINE], which replaces FN since lcov 2.2. The names follow in FNA
// lines.
fn OpenRecord.read_indexed_function(edit self, value: [u8]) {
  (index, rest) = leading_number(value) else fail Problem.bad_function
  (first, last) = rest.cut(',')
  first_line = first.parse_digits(10) else fail Problem.bad_function
  last_line = last.map(digits => digits.parse_digits(10) else fail Problem.bad_function)
  @by_index[index] = Function { first_line, last_line, name: "" }
}

// FNA:INDEX,COUNT,NAME
fn OpenRecord.read_indexed_calls(edit self, value: [u8]) {
  (index, rest) = leading_number(value) else fail Problem.bad_calls
  (count, some(name)) = rest.cut(',') else fail Problem.bad_calls
  declared = @by_index.get(index) else fail Problem.unknown_function
  @add_function(Function { ..declared, name: system.decode_file_name(name) })
  @add_hit(:function(declared.first_line), is_positive(count) else fail Problem.bad_calls)
}

// Splits "12,rest" into 12 and "rest".
fn leading_number(value: [u8]) -> (Int, [u8])? {
  (digits, rest) = value.cut(',')
  (try digits.parse_digits(10), try rest)
}

// Real counts may overflow 64 bits, look like 1e+06, or be negative after a race between threads.
fn is_positive(count: [u8]) -> Bool? {
  if count.parse_digits(10) is some(number) { return number > 0 }
  number = try count.to_float()
  number > 0.0
}

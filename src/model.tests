// A slow model of the spec, and the projects and jobs that are generated for it. It uses the
// program's types for its answer, but none of the program's code apart from MD5.
import codec
import sha256
import ./check { Check, CheckedFile, Minimums, Verdict }
import ./folders { Folder }
import ./functions { FunctionCoverage }
import ./marks { StrayMark }
import ./md5
import ./minimum { Minimum }
import ./omissions { Omission, Reason }
import ./report { Report, UnloadedFile, UntestedStretch }
import ./stretches { Stretch }
import ./suites { Contribution, Suite }
import ./tally { Tally }

// These are in the order of their paths, which is how a report breaks a tie.
pub table File | path: Str {
  top          | "a.c"
  nested       | "src/a.c"
  deep         | "src/net/b.c"
}

pub table Prefix | text: Str {
  relative       | ""
  unix           | "/ci/7/"
  windows        | `D:\work\`
}

pub table Kind  | text: Str                   | is_code: Bool {
  code          | "f();"                      | true
  indented      | "  f();"                    | true
  comment       | "// note"                   | false
  excluded      | "f(); // LCOV_EXCL_LINE"    | true
  no_branches   | "f(); // LCOV_EXCL_BR_LINE" | true
  start         | "f(); // LCOV_EXCL_START"   | true
  stop          | "// LCOV_EXCL_STOP"         | false
  code_and_stop | "f(); // LCOV_EXCL_STOP"    | true
  branch_start  | "// LCOV_EXCL_BR_START"     | false
  branch_stop   | "// LCOV_EXCL_BR_STOP"      | false
}

pub const line_count = 6

pub type Team = unit | browser | smoke
pub type Entry = line | branch | function
pub type LineNumber = Int where 1 <= it <= line_count
pub type Project = [[Kind; line_count]; 3]  // the lines of each File

// Tells a line's branches apart. For a function, it chooses the name and the declared end.
pub type Variant = Int where 0 <= it <= 2

pub data Sighting { entry: Entry, line: LineNumber, variant: Variant, is_reached: Bool }

// What a record's VER line says, if it isn't the file's own stamp.
pub type Version = unstamped | older | foreign | other_foreign

// What its lines say of its revision, if anything.
pub type Clue = right_checksums | wrong_checksums | line_past_the_end

pub data Load { file: File, version: Version?, clue: Clue?, sightings: List<Sighting> }
pub data Run { team: Team, prefix: Prefix, loads: List<Load> }

// What --exclude is given, and the files that it has to leave out. It never leaves out them all.
pub table Exclusion | pattern: Str | files: List<File> {
  one_file          | "/a.c"       | [:top]
  namesakes         | "a.c"        | [:top, :nested]
  folder            | "src/"       | [:nested, :deep]
  subfolder         | "net"        | [:deep]
}

pub data World { project: Project, runs: List<Run>, assume_current: Bool, exclusion: Exclusion? }

pub fn World.files(self) -> List<File> {
  File.all.filter(file => not (@exclusion is some(exclusion) and exclusion.files.has(file)))
}

pub fn World.contents(self, file: File) -> Text {
  @project[Int(file)].map(kind => "{kind.text}\n").join("")
}

fn Sighting.name(self) -> Str { ["b", "aa", "c"][@variant] }

fn Sighting.declared_end(self) -> Int? {
  if @variant == 0 { none } else { @line + @variant }
}

fn Sighting.text(self, count: Int, checksum: Str) -> Text {
  name = "{@name()}{@line}"
  end = if @declared_end() is some(last) { "{last}," } else { "" }
  match @entry {
    :line => "DA:{@line},{count}{checksum}\n"
    :branch => "BRDA:{@line},0,{@variant},{count}\n"
    :function => "FN:{@line},{end}{name}\nFNDA:{count},{name}\n"
  }
}

fn checksum_of(line: Str) -> Text { ",{codec.base64(md5.digest(line))}" }

fn World.record(self, load: Load) -> Text {
  var text: Text = match load.version {
    none => "VER:sha256:{codec.hex(sha256.sha256(@contents(load.file)))}\n"
    some(:unstamped) => ""
    some(:older) => "VER:sha256:00\n"
    some(:foreign) => "VER:r12\n"
    some(:other_foreign) => "VER:r13\n"
  }

  for at, seen in load.sightings {
    checksum: Text = match load.clue {
      some(:right_checksums) => checksum_of(@kind(load.file, seen.line).text)
      some(:wrong_checksums) => checksum_of("g();")
      else => ""
    }

    text.add(seen.text(if seen.is_reached { at + 1 } else { 0 }, checksum))
  }

  if load.clue is some(:line_past_the_end) { text.add("DA:{line_count + 1},1\n") }
  text
}

pub fn World.tracefile(self, run: Run) -> Text {
  records =
    run.loads.map(load => "SF:{run.prefix.text}{load.file.path}\n{@record(load)}end_of_record\n")
  "TN:{run.team.name}\n{records.join("")}"
}

fn is_file(path: Str) -> Bool { File.all.any(file => file.path == path) }

// A job's own prefix places all its paths. Says whether another does too, with no stamps to tell
// them apart: the job may have had the project in a subfolder, or have run in one.
pub fn Run.is_tied(self) -> Bool {
  paths = @loads.map(load => load.file.path)
  has_rival = ["src/", "src/net/"].any(folder => {
    paths.all(path => path.strip_prefix(folder) is some(rest) and is_file(rest))
      or (@prefix is :relative and paths.all(path => is_file("{folder}{path}")))
  })

  has_rival and @loads.any(load => load.version is some(:unstamped | :foreign | :other_foreign))
}

fn Load.is_foreign(self) -> Bool { @version is some(:foreign | :other_foreign) }

// Returns why a record of this job doesn't count, or none if it does.
fn World.refusal(self, run: Run, load: Load) -> Reason? {
  if @refusal_alone(run, load) is some(reason) { return reason }

  has_rival = load.is_foreign() and @runs.any(other_run => other_run.loads.any(other => {
    other.file == load.file
      and other.is_foreign()
      and other.version != load.version
      and @refusal_alone(other_run, other) is none
  }))

  if has_rival { :other_revision } else { none }
}

// Returns the same, whatever versions the file's other records have.
fn World.refusal_alone(self, run: Run, load: Load) -> Reason? {
  if run.is_tied() { return :uncertain }

  is_refuted = load.clue is some(:line_past_the_end)
    or (load.clue is some(:wrong_checksums) and load.sightings.any(seen => seen.entry is :line))
  if load.is_foreign() and not @assume_current { return :unknown_version }
  if load.version is some(:older) or is_refuted { return :other_revision }
  if load.version is some(:unstamped) and not @assume_current { :unstamped } else { none }
}

pub fn job_name(at: Int) -> Text { "{at}.info" }

fn World.kind(self, file: File, line: Int) -> Kind { @project[Int(file)][line - 1] }

// Returns the lines that have a start or a stop mark of one sort, each with its mark.
fn World.marks(self, file: File, sort: Str) -> List<(Int, Text)> {
  var found = List<(Int, Text)>()
  for line in 1..=line_count {
    for mark in ["{sort}_START", "{sort}_STOP"] {
      if @kind(file, line).text.ends_with(mark) { found.push((line, mark)) }
    }
  }

  found
}

// A section is a start mark whose next mark is a stop.
fn World.sections(self, file: File, sort: Str) -> List<(Int, Int)> {
  marks = @marks(file, sort)
  var found = List<(Int, Int)>()
  for at in 1..marks.size {
    if marks[at - 1].1.ends_with("START") and marks[at].1.ends_with("STOP") {
      found.push((marks[at - 1].0, marks[at].0))
    }
  }

  found
}

fn World.is_marked_out(self, file: File, line: Int, sort: Str) -> Bool {
  kind = @kind(file, line)
  kind.text.ends_with("{sort}_LINE")
    or @sections(file, sort)
      .any(((start, stop)) => start <= line < stop or (line == stop and not kind.is_code))
}

fn World.stray_marks(self, file: File) -> List<(Text, StrayMark)> {
  var found = List<(Text, StrayMark)>()
  for sort in ["LCOV_EXCL", "LCOV_EXCL_BR"] {
    for (line_number, mark) in @marks(file, sort) {
      if @sections(file, sort).any(((start, stop)) => line_number == start or line_number == stop) {
        continue
      }

      found.push((file.path, StrayMark { line_number, mark }))
    }
  }

  found.sorted_by(stray => stray.1.line_number)
}

// Returns the records that count for a file, each with its team.
fn World.loads(self, file: File) -> List<(Team, Load)> {
  @runs.flat_map(
    run => run.loads
      .filter(load => load.file == file and @refusal(run, load) is none)
      .map(load => (run.team, load))
  )
}

fn World.sightings(self, file: File, entry: Entry, line: Int) -> List<(Team, Sighting)> {
  @loads(file).flat_map(((team, load)) => {
    load.sightings
      .filter(seen => seen.entry == entry and seen.line == line)
      .map(seen => (team, seen))
  })
}

// A line, a branch or a function that counts, and the teams that reach it.
pub data Item { line: Int, teams: Set<Team> }

pub fn World.items(self, file: File, entry: Entry) -> List<Item> {
  var found = List<Item>()
  for line in 1..=line_count {
    if @is_marked_out(file, line, "LCOV_EXCL") { continue }
    if entry is :branch and @is_marked_out(file, line, "LCOV_EXCL_BR") { continue }

    if @loads(file).is_empty() and entry is :line and @kind(file, line).is_code {
      found.push(Item { line, teams: Set() })
    }

    sightings = @sightings(file, entry, line)
    for _, group in sightings.group_by(((_, seen)) => if entry is :branch {
      Int(seen.variant)
    } else {
      0
    }) {
      found.push(Item {
        line,
        teams: Set.of(group.filter(each => each.1.is_reached).map(each => each.0)),
      })
    }
  }

  found
}

fn tally(items: [Item]) -> Tally {
  Tally { covered: items.count(item => item.teams.size > 0), total: items.size }
}

pub fn World.tally_below(self, folder: Str, entry: Entry) -> Tally {
  tally(
    @files().filter(file => file.path.starts_with(folder)).flat_map(file => @items(file, entry))
  )
}

// With no declared end, a function takes in the code below it that's indented further.
fn World.indented_end(self, file: File, first: Int) -> Int {
  var last = first
  for line in first + 1..=line_count {
    if not @kind(file, line).is_code { continue }
    if @kind(file, first) is :indented or @kind(file, line) is not :indented { break }
    last = line
  }

  last
}

fn World.functions(self, file: File) -> List<FunctionCoverage> {
  @items(file, :function).map(function => {
    first = function.line
    aliases = @sightings(file, :function, first).map(each => each.1)
    name = ["b", "c", "aa"].filter(name => aliases.any(alias => alias.name() == name))[0]
    ends = aliases.filter_map(alias => alias.declared_end()).filter(end => end <= line_count)
    last = ends.max() else @indented_end(file, first)
    FunctionCoverage {
      path: file.path,
      name: "{name}{first}",
      first_line: first,
      last_line: last,
      is_called: function.teams.size > 0,
      lines: tally(@items(file, :line).filter(item => first <= item.line <= last)),
      branches: tally(@items(file, :branch).filter(item => first <= item.line <= last)),
    }
  })
}

fn World.stretches(self, file: File) -> List<UntestedStretch> {
  var groups: List<List<Int>> = [[]]
  for item in @items(file, :line) {
    if item.teams.is_empty() { groups[groups.size - 1].push(item.line) } else { groups.push([]) }
  }

  groups.filter(lines => not lines.is_empty()).map(lines => UntestedStretch {
    path: file.path,
    stretch: Stretch { start: lines[0] - 1, end: lines[lines.size - 1], size: lines.size },
  })
}

fn World.lines_only_in(self, team: Team, file: File, entry: Entry) -> List<Int> {
  @items(file, entry).filter(item => item.teams.keys() == [team]).map(item => item.line)
}

fn World.suite(self, team: Team) -> Suite {
  contributions = @files().map(file => Contribution {
    path: file.path,
    lines: @lines_only_in(team, file, :line),
    branch_lines: @lines_only_in(team, file, :branch),
  })

  Suite {
    name: team.name,
    jobs: @runs.count(run => run.team == team and not run.loads.is_empty()),
    contributions: contributions
      .filter(each => each.lines.size + each.branch_lines.size > 0)
      .sorted_by(each => (-each.lines.size, -each.branch_lines.size)),
  }
}

fn World.omissions(self) -> List<Omission> {
  var found = List<Omission>()
  for at, run in @runs {
    job = job_name(at)
    if run.loads.is_empty() {
      found.push(Omission { reason: :no_source_file, job, path: "" })
    }

    // In a tie, nobody knows whether a record is of an excluded file.
    for load in run.loads.filter(each => run.is_tied() or @files().has(each.file)) {
      reason = @refusal(run, load) else continue
      found.push_unique(Omission { reason, job, path: "{run.prefix.text}{load.file.path}" })
    }
  }

  found.sorted_by(each => (each.job[..], each.path[..]))
}

pub fn World.report(self) -> Report {
  unloaded = @files()
    .filter(file => @loads(file).is_empty())
    .map(file => UnloadedFile { path: file.path, lines: @items(file, :line).size })
  folders =
    ["", "src/", "src/net/"].filter(path => @files().any(file => file.path.starts_with(path)))
  Report {
    folders: folders.map(path => Folder {
      path,
      lines: @tally_below(path, :line),
      branches: @tally_below(path, :branch),
    }),
    functions: @files()
      .flat_map(file => @functions(file))
      .sorted_by(
        each => (each.lines.covered - each.lines.total, each.branches.covered - each.branches.total)
      ),
    stretches: @files().flat_map(file => @stretches(file)).sorted_by(each => -each.stretch.size),
    unloaded: unloaded.filter(file => file.lines > 0).sorted_by(file => -file.lines),
    suites: Team.all
      .map(team => @suite(team))
      .filter(suite => suite.jobs > 0)
      .sorted_by(
        suite => (
          -suite.contributions.sum(each => each.lines.size),
          -suite.contributions.sum(each => each.branch_lines.size),
          suite.name[..],
        )
      ),
    omissions: @omissions(),
    stray_marks: @files().flat_map(file => @stray_marks(file)),
  }
}

// Each reason that a generated job can be left out for is a problem.
pub fn World.has_problems(self) -> Bool {
  not @omissions().is_empty() or @files().any(file => not @stray_marks(file).is_empty())
}

// The rest of this file is the model of `check`.

pub type Role = unseen | context | added

// If a diff shows a stale line, it has other text there. It shows no line of a binary file.
pub type Flaw = stale(File, LineNumber) | binary(File)

// How a diff shows each line of each File.
pub data Patch { roles: [[Role; line_count]; 3], flaw: Flaw? }

fn Patch.role(self, file: File, line: Int) -> Role { @roles[Int(file)][line - 1] }

// Each run of lines is a hunk, which also removes a line.
pub fn World.diff(self, patch: Patch) -> Text {
  var text = ""
  for file in File.all {
    path = file.path
    if patch.flaw is some(:binary(flawed)) and flawed == file {
      text.add("diff --git a/{path} b/{path}\nBinary files a/{path} and b/{path} differ\n")
      continue
    }

    var hunks = "", run = List<Text>()
    for line in 1..=line_count {
      if patch.role(file, line) is :unseen { continue }
      mark = if patch.role(file, line) is :added { "+" } else { " " }
      is_stale = patch.flaw is some(:stale(flawed, at)) and flawed == file and at == line
      run.push("{mark}{if is_stale { "g();" } else { @kind(file, line).text }}\n")
      if line == line_count or patch.role(file, line + 1) is :unseen {
        first = line + 1 - run.size
        old_count = 1 + run.count(each => each.starts_with(" "))
        hunks.add("@@ -{first},{old_count} +{first},{run.size} @@\n-gone();\n{run.join("")}")
        run.clear()
      }
    }

    if hunks.is_empty() { continue }
    text.add("diff --git a/{path} b/{path}\n--- a/{path}\n+++ b/{path}\n{hunks}")
  }

  text
}

fn World.checked_items(self, patch: Patch?, file: File, entry: Entry) -> List<Item> {
  known = patch else return @items(file, entry)
  @items(file, entry).filter(item => known.role(file, item.line) is :added)
}

fn untested(items: [Item]) -> List<Int> {
  items.filter(item => item.teams.is_empty()).map(item => item.line)
}

// A minimum is a whole number of tenths, so rounding a share down to those loses nothing.
fn unmet(minimum: Minimum?, items: [Item]) -> Minimum? {
  if items.is_empty() { return none }
  if 1000 * tally(items).covered / items.size < (try minimum).per_mille { minimum } else { none }
}

// Returns none if the diff doesn't fit the source.
pub fn World.check(self, patch: Patch?, minimums: Minimums) -> Check? {
  if patch?.flaw is some(:binary(file)) and @files().has(file) { return none }
  if patch is some(known) and known.flaw is some(:stale(file, line)) {
    if @files().has(file) and known.role(file, line) is not :unseen { return none }
  }

  files = @files().map(file => CheckedFile {
    path: file.path,
    lines: tally(@checked_items(patch, file, :line)),
    branches: tally(@checked_items(patch, file, :branch)),
    untested_lines: untested(@checked_items(patch, file, :line)),
    untested_branch_lines: untested(@checked_items(patch, file, :branch)),
  })

  lines = @files().flat_map(file => @checked_items(patch, file, :line))
  branches = @files().flat_map(file => @checked_items(patch, file, :branch))
  missed = Minimums {
    lines: unmet(minimums.lines, lines),
    branches: unmet(minimums.branches, branches),
  }

  var verdict = Verdict.passed
  if missed != (Minimums {}) { verdict = :missed(missed) }
  if @has_problems() { verdict = :undecided }

  Check {
    is_of_change: patch is not none,
    lines: tally(lines),
    branches: tally(branches),
    files: files
      .filter(each => each.lines.total + each.branches.total > 0)
      .sorted_by(each => (-each.untested_lines.size, -each.untested_branch_lines.size)),
    report: @report(),
    verdict,
  }
}

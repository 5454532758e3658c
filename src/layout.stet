// Lays a report or a check out as text. Names come from files, so any control characters in them
// are replaced.
import printf
import unicode { Align }
import ./check { Check, Verdict }
import ./folders { Folder }
import ./functions { FunctionCoverage }
import ./marks { StrayMark }
import ./omissions { Omission, Reason }
import ./report { Report, UnloadedFile, UntestedStretch }
import ./suites { Suite }
import ./tally { Tally }

// `top` is the most rows to show in each list but the folders and suites, or none to show them all.
pub fn report_text(report: Report, top: Size?) -> Text {
  var page = Page { top }
  page.add_folders(report.folders)
  page.add_functions(report.functions)
  page.add_stretches(report.stretches)
  page.add_unloaded(report.unloaded)
  page.add_suites(report.suites)
  page.add_omissions(report.omissions)
  page.add_stray_marks(report.stray_marks)
  page.sections.join("\n")
}

pub fn check_text(check: Check, top: Size?) -> Text {
  var page = Page { top }
  page.add_checked_files(check)
  page.add_omissions(check.report.omissions.filter(omission => omission.reason.is_problem))
  page.add_stray_marks(check.report.stray_marks)
  page.sections.push("{verdict_text(check.verdict)}\n")
  page.sections.join("\n")
}

pub fn omissions_text(omissions: [Omission]) -> Text {
  var page = Page { top: none }
  page.add_omissions(omissions)
  page.sections.join("\n")
}

type Page { top: Size?, sections: List<Text> = [] }

type Column = (Str, Align)

// Adds a table with a row for each of the first `limit` items, below any `total` row. With
// neither items nor a total, it adds nothing.
fn Page.add_table<T>(
  edit self,
  title: Str,
  columns: [Column],
  items: [T],
  limit: Size?,
  row: fn(T) -> List<Text>,
  total: List<Text>? = none,
) {
  if items.is_empty() and total is none { return }

  shown = items.first_items(limit else items.size)
  var rows: List<List<Text>> = [columns.map(column => "{column.0}")]
  if total is some(cells) { rows.push(cells) }
  for item in shown { rows.push(row(item)) }

  var section = "{printf.replace_control_chars(title)}\n"
  for line in unicode.format_table(rows, columns.map(column => column.1)).lines() {
    section.add("  {line.trim_end()}\n")
  }

  if shown.size < items.size {
    section.add("  and {items.size - shown.size} more, which --all lists\n")
  }

  @sections.push(section)
}

const tally_columns: List<Column> = [
  ("Lines", :right),
  ("", :right),
  ("Branches", :right),
  ("", :right),
]

fn tally_cells(lines: Tally, branches: Tally) -> List<Text> {
  [lines, branches].flat_map(tally => ["{tally.covered}/{tally.total}", tally.percent()])
}

fn Page.add_folders(edit self, folders: [Folder]) {
  @add_table("Coverage by folder", tally_columns + [("Folder", :left)], folders, none, folder => {
    name = if folder.path.is_empty() { "(total)" } else { folder.path[..] }
    tally_cells(folder.lines, folder.branches) + ["{name}"]
  })
}

fn range_text(first: Int, last: Int) -> Text {
  if first == last { "{first}" } else { "{first}-{last}" }
}

fn Page.add_functions(edit self, functions: [FunctionCoverage]) {
  called = functions.count(function => function.is_called)
  title = "Coverage by function, most untested lines first ({called} of {functions.size} called)"
  columns = tally_columns + [("Called", :left), ("Where", :left), ("Function", :left)]
  @add_table(title, columns, functions, @top, function => {
    place = "{function.path}:{range_text(function.first_line, function.last_line)}"
    is_called: Text = if function.is_called { "yes" } else { "no" }
    tally_cells(function.lines, function.branches) + [is_called, place, function.name]
  })
}

fn Page.add_stretches(edit self, stretches: [UntestedStretch]) {
  columns: List<Column> = [("Lines", :right), ("Where", :left)]
  @add_table("Longest untested stretches", columns, stretches, @top, each => {
    ["{each.stretch.size}", "{each.path}:{range_text(each.stretch.start + 1, each.stretch.end)}"]
  })
}

fn Page.add_unloaded(edit self, files: [UnloadedFile]) {
  columns: List<Column> = [("Lines", :right), ("File", :left)]
  @add_table("Files that no job loaded", columns, files, @top, file => ["{file.lines}", file.path])
}

fn Page.add_suites(edit self, suites: [Suite]) {
  counts: List<Column> = [("Lines", :right), ("Branches", :right)]
  columns = counts + [("Jobs", :right), ("Suite", :left)]
  @add_table("What each suite alone reaches", columns, suites, none, suite => {
    ["{suite.lines()}", "{suite.branches()}", "{suite.jobs}", suite.name]
  })

  top = @top
  file_columns = counts + [("Where", :left)]
  for suite in suites {
    @add_table("Only in {suite.name}", file_columns, suite.contributions, top, each => {
      places = places_text(each.path, each.lines, each.branch_lines, top)
      ["{each.lines.size}", "{each.branch_lines.size}", places]
    })
  }
}

fn Page.add_checked_files(edit self, check: Check) {
  top = @top
  @add_table(
    if check.is_of_change { "Coverage of the change" } else { "Coverage of the project" },
    tally_columns + [("File and what's untested", :left)],
    check.files,
    top,
    file => {
      places = places_text(file.path, file.untested_lines, file.untested_branch_lines, top)
      tally_cells(file.lines, file.branches) + [places]
    },
    total: tally_cells(check.lines, check.branches) + ["(total)"],
  )
}

fn verdict_text(verdict: Verdict) -> Text {
  match verdict {
    :undecided => "UNDECIDED: see each PROBLEM above"
    :missed(minimums) => {
      var reasons = List<Text>()
      if minimums.lines is some(minimum) { reasons.push("lines are below {minimum}%") }
      if minimums.branches is some(minimum) { reasons.push("branches are below {minimum}%") }
      "FAIL: {reasons.join(" and ")}"
    }
    :passed => "PASS"
  }
}

// Returns something like "a.c:3-5,9 and branches on 2,12".
fn places_text(path: Str, lines: [Int], branch_lines: [Int], limit: Size?) -> Text {
  if lines.is_empty() and branch_lines.is_empty() { return path }

  line_ranges = ranges_text(lines, limit)
  branch_ranges = ranges_text(branch_lines, limit)
  if lines.is_empty() { return "{path}: branches on {branch_ranges}" }
  if branch_lines.is_empty() { return "{path}:{line_ranges}" }
  "{path}:{line_ranges} and branches on {branch_ranges}"
}

// Joins sorted line numbers into at most `limit` ranges.
fn ranges_text(lines: [Int], limit: Size?) -> Text {
  var ranges = List<(Int, Int)>()
  for line in lines {
    if edit ranges.last() is some(range) and line <= range.1 + 1 {
      range.1 = line
    } else {
      ranges.push((line, line))
    }
  }

  shown = ranges.first_items(limit else ranges.size)
  text = shown.map(((first, last)) => range_text(first, last)).join(",")
  if shown.size < ranges.size { "{text},..." } else { text }
}

expect ranges_text([1, 2, 2, 3, 7, 9, 10], none) == "1-3,7,9-10"
expect ranges_text([1, 3, 5], 2) == "1,3,..."

fn Page.add_omissions(edit self, omissions: [Omission]) {
  for reason in Reason.all {
    @add_table(
      "{if reason.is_problem { "PROBLEM: left" } else { "Left" }} out {reason.heading}",
      [("Job", :left), ("Path", :left)],
      omissions.filter(omission => omission.reason == reason),
      @top,
      omission => [omission.job, omission.path],
    )
  }
}

fn Page.add_stray_marks(edit self, strays: [(Text, StrayMark)]) {
  @add_table(
    "PROBLEM: ignored exclusion marks that have no partner",
    [("Mark", :left), ("Where", :left)],
    strays,
    @top,
    ((path, stray)) => [stray.mark, "{path}:{stray.line_number}"],
  )
}

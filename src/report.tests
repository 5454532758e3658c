// Compares whole reports with a slow model of the spec, on generated projects and jobs.
import random
import ./layout
import ./lcov
import ./locate { Locator }
import ./merge { Job }
import ./source { Source }

table File | path: Str {
  top      | "a.c"
  nested   | "src/a.c"
  deep     | "src/net/b.c"
}

table Prefix | text: Str {
  relative   | ""
  unix       | "/ci/7/"
  windows    | `D:\work\`
}

table Kind    | text: Str {
  code        | "f();"
  comment     | "// note"
  excluded    | "f(); // LCOV_EXCL_LINE"
  no_branches | "f(); // LCOV_EXCL_BR_LINE"
}

const line_count = 6

type Team = unit | browser | smoke
type Entry = line | branch | function
type LineNumber = Int where 1 <= it <= line_count
type Project = [[Kind; line_count]; 3]  // the lines of each File

data Sighting { entry: Entry, line: LineNumber, is_reached: Bool }
data Load { file: File, is_stale: Bool, sightings: List<Sighting> }
data Run { team: Team, prefix: Prefix, loads: List<Load> }

fn source_of(project: Project, file: File) -> Source {
  Source(file.path, project[Int(file)].map(kind => "{kind.text}\n").join(""))
}

fn tracefile_of(project: Project, run: Run) -> Text {
  var text = "TN:{run.team.name}\n"
  for load in run.loads {
    version = if load.is_stale { "sha256:00" } else { source_of(project, load.file).revision[..] }
    text.add("SF:{run.prefix.text}{load.file.path}\nVER:{version}\n")
    for at, seen in load.sightings {
      count = if seen.is_reached { at + 1 } else { 0 }
      text.add(match seen.entry {
        :line => "DA:{seen.line},{count}\n"
        :branch => "BRDA:{seen.line},0,0,{count}\n"
        :function => "FN:{seen.line},{seen.line + at % 3},f{at}\nFNDA:{count},f{at}\n"
      })
    }

    text.add("end_of_record\n")
  }

  text
}

fn jobs_of(project: Project, runs: [Run]) -> List<Job> {
  List.filled_by(runs.size, at => {
    Job { name: "{at}.info", suite: none, records: lcov.parse(tracefile_of(project, runs[at])) }
  })
}

fn report_on(project: Project, jobs: [Job]) -> Report {
  locator = Locator(File.all.map(file => "{file.path}"), [])
  var merge = Merge(locator, File.all.map(file => source_of(project, file)), Set(), :leave_out)
  for job in jobs { merge.add(job) }
  Report.of(merge)
}

// Returns the teams that reach an entry, or none if it doesn't count.
fn model_teams(project: Project, runs: [Run], file: File, entry: Entry, line: Int) -> Set<Team>? {
  kind = project[Int(file)][line - 1]
  if kind is :excluded or (kind is :no_branches and entry is :branch) { return none }

  var teams = Set<Team>(), is_loaded = false, is_mentioned = false
  for run in runs {
    for load in run.loads.filter(each => each.file == file and not each.is_stale) {
      is_loaded = true
      for seen in load.sightings.filter(each => each.entry == entry and each.line == line) {
        is_mentioned = true
        if seen.is_reached { teams.add(run.team) }
      }
    }
  }

  counts = if is_loaded { is_mentioned } else { entry is :line and kind is not :comment }
  if counts { teams } else { none }
}

// Returns the teams that reach each entry that counts in a folder.
fn model_folder(project: Project, runs: [Run], folder: Str, entry: Entry) -> List<Set<Team>> {
  var found = List<Set<Team>>()
  for file in File.all.filter(each => each.path.starts_with(folder)) {
    for line in 1..=line_count {
      if model_teams(project, runs, file, entry, line) is some(teams) { found.push(teams) }
    }
  }

  found
}

fn model_tally(entries: [Set<Team>]) -> Tally {
  Tally { covered: entries.count(teams => teams.size > 0), total: entries.size }
}

// Returns each stretch's path, first line, last line and size, with the longest first.
fn model_stretches(project: Project, runs: [Run]) -> List<(Text, Int, Int, Int)> {
  var found = List<(Text, Int, Int, Int)>()
  for file in File.all {
    var groups: List<List<Int>> = [[]]
    for line in 1..=line_count {
      teams = model_teams(project, runs, file, :line, line) else continue
      if teams.is_empty() { groups[groups.size - 1].push(line) } else { groups.push([]) }
    }

    for group in groups.filter(lines => not lines.is_empty()) {
      found.push((file.path, group[0], group[group.size - 1], group.size))
    }
  }

  found.sorted_by(stretch => -stretch.3)
}

test "a report agrees with the model" (project: Project, runs: List<Run>) {
  report = report_on(project, jobs_of(project, runs))
  expect report.folders == ["", "src/", "src/net/"].map(path => Folder {
    path,
    lines: model_tally(model_folder(project, runs, path, :line)),
    branches: model_tally(model_folder(project, runs, path, :branch)),
  })

  expect report.stretches.map(
    each => (each.path, each.stretch.start + 1, each.stretch.end, each.stretch.size)
  ) == model_stretches(project, runs)

  called = report.functions.count(function => function.is_called)
  expect Tally { covered: called, total: report.functions.size }
    == model_tally(model_folder(project, runs, "", :function))

  expect report.has_problems()
    == runs.any(run => run.loads.is_empty() or run.loads.any(load => load.is_stale))
}

test "a suite has to itself just what would be untested without it" (
  project: Project,
  runs: List<Run>,
) {
  suites = report_on(project, jobs_of(project, runs)).suites
  for team in Team.all {
    others = runs.filter(run => run.team != team)
    lost = [Entry.line, Entry.branch].map(entry => {
      model_tally(model_folder(project, runs, "", entry)).covered
        - model_tally(model_folder(project, others, "", entry)).covered
    })

    suite = suites.first_where(each => each.name == team.name)
    expect (suite is not none) == runs.any(run => run.team == team and not run.loads.is_empty())
    expect [suite?.lines() else 0, suite?.branches() else 0] == lost
  }
}

test "reordering or repeating jobs and records changes no byte of the report" (
  project: Project,
  runs: List<Run>,
  seed: u64,
) {
  var jobs = jobs_of(project, runs)
  expected = layout.report_text(report_on(project, jobs), none)

  var rng = random.new(seed)
  jobs.append(copy jobs.first_items(2))
  rng.shuffle(edit jobs)
  for edit job in jobs { rng.shuffle(edit job.records) }
  expect layout.report_text(report_on(project, jobs), none) == expected
}

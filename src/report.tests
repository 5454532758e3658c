// Compares whole reports with a slow model of the spec, on generated projects and jobs.
import random
import ./job { Job }
import ./layout
import ./lcov
import ./locate { Locator }
import ./model { Entry, File, Team, World, job_name }
import ./source { Source }

fn jobs_of(world: World) -> List<Job> {
  List.filled_by(world.runs.size, at => {
    Job { name: job_name(at), suite: none, records: lcov.parse(world.tracefile(world.runs[at])) }
  })
}

fn report_on(world: World, jobs: [Job]) -> Report {
  locator = Locator(File.all.map(file => "{file.path}"), [])
  sources = world.files().map(file => Source(file.path, world.contents(file)))
  excluded = Set.of(File.all.filter(file => not world.files().has(file)).map(file => "{file.path}"))
  var merge = Merge(
    locator,
    sources,
    excluded,
    if world.assume_current { :assume_current } else { :leave_out },
  )
  for job in jobs { merge.add(job) }
  merge.finish()
  Report.of(merge)
}

test "a report agrees with the model" (world: World) {
  report = report_on(world, jobs_of(world))
  expect report == world.report()
  expect report.has_problems() == world.has_problems()
}

// The team's records stay, since their versions may be why another team's are left out.
fn without_hits_of(take world: World, team: Team) -> World {
  for edit run in world.runs {
    if run.team != team { continue }
    for edit load in run.loads {
      for edit seen in load.sightings { seen.is_reached = false }
    }
  }

  world
}

test "a suite has to itself just what would be untested without it" (world: World) {
  suites = report_on(world, jobs_of(world)).suites
  for team in Team.all {
    without = without_hits_of(world, team)
    lost = [Entry.line, Entry.branch].map(entry => {
      world.tally_below("", entry).covered - without.tally_below("", entry).covered
    })

    suite = suites.first_where(each => each.name == team.name)
    expect (suite is not none)
      == world.runs.any(run => run.team == team and not run.loads.is_empty())
    expect [suite?.lines() else 0, suite?.branches() else 0] == lost
  }
}

test "reordering or repeating jobs and records changes no byte of the report" (
  world: World,
  seed: u64,
) {
  var jobs = jobs_of(world)
  expected = layout.report_text(report_on(world, jobs), none)

  var rng = random.new(seed)
  jobs.append(copy jobs.first_items(2))
  rng.shuffle(edit jobs)
  for edit job in jobs { rng.shuffle(edit job.records) }
  expect layout.report_text(report_on(world, jobs), none) == expected
}

// Compares the command with the model, on generated projects and jobs.
import server/scenarios { run_command, write_file }
import ../check { Minimums }
import ../layout
import ../main { in_project }
import ../model { File, Load, Patch, Run, World, job_name }

fn check_out(world: World, edited: File? = none) {
  for file in File.all {
    contents = world.contents(file)
    write_file(file.path, if file == edited { "  {contents}" } else { contents })
  }
}

fn arguments_of(world: World) -> List<Text> {
  var arguments = List.filled_by(world.runs.size, at => job_name(at))
  if world.assume_current { arguments.push("--assume-current") }
  if world.exclusion is some(exclusion) { arguments.push("--exclude {exclusion.pattern}") }
  arguments
}

fn expect_report_of(world: World) {
  outcome = run_command("report --all {arguments_of(world).join(" ")}")
  expect outcome.stdout == layout.report_text(world.report(), none)
  expect outcome.exit_code == if world.has_problems() { 1 } else { 0 }
}

// The command needs a job, and more than a few would only make it slow.
fn with_jobs(world: World, first: Run) -> World {
  World { ..world, runs: [first] + world.runs.first_items(3) }
}

test "the command prints the model's report" (generated: World, first: Run) with scenarios {
  world = with_jobs(generated, first)
  in_project([], () => {
    check_out(world)
    for at, run in world.runs { write_file(job_name(at), world.tracefile(run)) }
    expect_report_of(world)
  })
}

// Returns a job whose records have no stamp and no clue to their revision.
fn as_tested(run: Run) -> Run {
  Run { ..run, loads: run.loads.map(load => Load { ..load, version: :unstamped, clue: none }) }
}

// Returns what stamping the job has to make of it, in a checkout where `edited` is different.
fn as_stamped(run: Run, edited: File?) -> Run {
  loads = run.loads.map(load => Load {
    ..load,
    version: if load.file == edited { :older } else { none },
    clue: none,
  })

  Run { ..run, prefix: :relative, loads }
}

// The edit moves no line, so only a stamp can show it.
test "jobs that stamp different revisions are never combined, even if they're stamped again" (
  generated: World,
  first: Run,
  edits: [File?; 4],
) with scenarios {
  world = with_jobs(generated, first)
  in_project([], () => {
    var stamped = List<Run>()
    for at, run in world.runs {
      check_out(world, edits[at])
      write_file("raw.info", world.tracefile(as_tested(run)))
      var outcome = run_command("stamp raw.info")
      if as_tested(run).is_tied() {
        expect outcome.exit_code == 1 and outcome.stdout == ""
        outcome = run_command("stamp --map '{run.prefix.text}.=.' raw.info")
      }

      expect outcome.exit_code == if run.loads.is_empty() { 1 } else { 0 }
      write_file(job_name(at), outcome.stdout)
      stamped.push(as_stamped(run, edits[at]))
    }

    check_out(world)
    expect_report_of(World { ..world, runs: stamped })

    // A second stamp drops the older records, and doesn't renew them.
    for at, edit run in stamped {
      write_file(job_name(at), run_command("stamp {job_name(at)}").stdout)
      run.loads.retain(load => load.version is none)
    }

    expect_report_of(World { ..world, runs: stamped })
  })
}

// Nearly every generated world has a problem, which would hide what the minimums decide.
fn without_problems(take world: World) -> World {
  for edit kinds in world.project {
    for edit kind in kinds {
      if kind.text.contains("_ST") { kind = :code }
    }
  }

  world.runs = world.runs.map(run => as_stamped(run, none))
  for edit run in world.runs {
    run.loads.push(Load { file: :deep, version: none, clue: none, sightings: [] })
  }

  world
}

test "the command prints the model's check, with the jobs in either order" (
  generated: World,
  first: Run,
  patch: Patch?,
  minimums: Minimums,
  allows_problems: Bool,
) with scenarios {
  var world = with_jobs(generated, first)
  if not allows_problems { world = without_problems(world) }

  var command = "check --all"
  if patch is not none { command.add(" --diff change.diff") }
  if minimums.lines is some(least) { command.add(" --min-lines {least}") }
  if minimums.branches is some(least) { command.add(" --min-branches {least}") }

  in_project([], () => {
    check_out(world)
    for at, run in world.runs { write_file(job_name(at), world.tracefile(run)) }
    if patch is some(known) { write_file("change.diff", world.diff(known)) }

    outcome = run_command("{command} {arguments_of(world).join(" ")}")
    expect run_command("{command} {arguments_of(world).reversed().join(" ")}") == outcome
    if command.contains("--min") and world.check(patch, minimums) is some(expected) {
      expect outcome.stdout == layout.check_text(expected, none)
      expect outcome.exit_code == match expected.verdict {
        :undecided => 1
        :missed(_) => 4
        :passed => 0
      }
    } else {
      expect outcome.exit_code == 2 and outcome.stdout == ""
    }
  })
}

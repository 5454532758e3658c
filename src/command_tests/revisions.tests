// Which records are of the current revision: stamps, other tools' versions and --assume-current.
import server/scenarios { CommandResult, run_command, write_file }
import ../main { in_project }
import ../samples { record_text }
import ./fixtures {
  e2e_hits, fee_diff, fee_project, fee_source, other_revision_problem, problems_complaint,
  sign_project, sign_source, stamp_into, stamp_line, undecided, unit_check, unit_hits,
  unknown_version_problem, unstamped_problem, whole_report, with_problems,
}

test "records with no stamp are left out unless the user vouches for them" with scenarios {
  in_project(sign_project, () => {
    outcome = run_command("report unit.info")
    expect outcome.exit_code == 1
    expect outcome.stderr == problems_complaint
    expect outcome.stdout.contains("0/9  0.0%       0/0  -  (total)")
    expect outcome.stdout.ends_with(
      "{unstamped_problem}  Job        Path\n  unit.info  /ci/1/src/sign.c\n"
    )
  })
}

test "stamped records give the same report, and need nobody to vouch for them" with scenarios {
  in_project(sign_project, () => {
    stamp_into("unit.info", "unit.info")
    stamp_into("browser.info", "browser.info")
    expect run_command("report unit.info browser.info") == CommandResult { stdout: whole_report }
  })
}

test "a job that tested an older revision is left out" with scenarios {
  in_project(sign_project, () => {
    stamp_into("old.info", "unit.info")
    write_file("src/sign.c", sign_source.replace("n < 0", "n > 0"))
    stamp_into("new.info", "browser.info --suite web")

    outcome = run_command("report old.info new.info {each("", "--assume-current")}")
    expect outcome.exit_code == 1
    expect outcome.stdout.contains("3/9  33.3%")
    expect outcome.stdout.contains("3         1     1  web\n")
    expect outcome.stdout.ends_with(
      "{other_revision_problem}  Job       Path\n  old.info  src/sign.c\n"
    )

    again = run_command("stamp old.info")
    expect again.exit_code == 1 and again.stdout == "" and again.stderr.contains("another revision")
  })
}

test "a job of another revision leaves a change undecided" with scenarios {
  older = stamp_line(fee_source.replace("900", "800"))
  in_project(fee_project, () => {
    write_file("e2e.info", record_text("/build/app/src/fee.c", "{older} {e2e_hits}"))
    write_file("change.diff", fee_diff)

    rows = "  Job       Path\n  e2e.info  /build/app/src/fee.c\n"
    expect run_command("check --diff change.diff --min-lines 50 unit.info e2e.info")
      == with_problems("{unit_check}\n{other_revision_problem}{rows}\n{undecided}")
  })
}

// Each job's tool has written its own version of fee.c.
fn write_foreign_jobs(unit_version: Str, e2e_version: Str) {
  unit = "VER:{unit_version} {unit_hits}"
  e2e = "VER:{e2e_version} {e2e_hits}"
  write_file("unit.info", "TN:unit\n{record_text("/ci/1/src/fee.c", unit)}")
  write_file("e2e.info", "TN:e2e\n{record_text("/build/src/fee.c", e2e)}")
}

const foreign_report = """
  Coverage by folder
    Lines         Branches         Folder
     6/10  60.0%       4/6  66.6%  (total)
     6/10  60.0%       4/6  66.6%  src/

  Longest untested stretches
    Lines  Where
        2  src/tax.c:1-2
        1  src/fee.c:3
        1  src/fee.c:8

  Files that no job loaded
    Lines  File
        2  src/tax.c

  What each suite alone reaches
    Lines  Branches  Jobs  Suite
        2         2     1  unit
        1         1     1  e2e

  Only in unit
    Lines  Branches  Where
        2         2  src/fee.c:7,9 and branches on 5,7

  Only in e2e
    Lines  Branches  Where
        1         1  src/fee.c:6 and branches on 5

  """

const both_jobs = "  Job        Path\n  e2e.info   /build/src/fee.c\n  unit.info  /ci/1/src/fee.c\n"

const unloaded_check = """
  Coverage of the project
    Lines        Branches     File and what's untested
     0/10  0.0%       0/0  -  (total)
      0/8  0.0%       0/0  -  src/fee.c:1-3,5-9
      0/2  0.0%       0/0  -  src/tax.c:1-2

  """

test "records with another tool's version count only if the user vouches for them" with scenarios {
  in_project(fee_project, () => {
    write_foreign_jobs("9f2c1ab", "9f2c1ab")
    expect run_command("report --assume-current unit.info e2e.info")
      == CommandResult { stdout: foreign_report }
    expect run_command("check --min-lines 50 unit.info e2e.info")
      == with_problems("{unloaded_check}\n{unknown_version_problem}{both_jobs}\n{undecided}")
  })
}

test "two versions of a file aren't combined, even if the user vouches for them" with scenarios {
  in_project(fee_project, () => {
    write_foreign_jobs("9f2c1ab", "41d07ee")
    jobs = each("unit.info e2e.info", "e2e.info unit.info")
    expect run_command("check --assume-current --min-lines 50 {jobs}")
      == with_problems("{unloaded_check}\n{other_revision_problem}{both_jobs}\n{undecided}")
  })
}

const loaded_check = """
  Coverage of the project
    Lines          Branches         File and what's untested
     8/10   80.0%       4/6  66.6%  (total)
      6/8   75.0%       4/6  66.6%  src/fee.c:3,8 and branches on 2,7
      2/2  100.0%       0/0      -  src/tax.c

  PASS

  """

test "each file may have its own version, and records with none beside it" with scenarios {
  in_project(fee_project, () => {
    tax = "SF:src/tax.c\nVER:2026-11-03 14:02:11\nDA:1,1\nDA:2,1\nend_of_record\n"
    write_file("unit.info", record_text("src/fee.c", "VER:9f2c1ab {unit_hits}") + tax)
    write_file("e2e.info", record_text("src/fee.c", e2e_hits))
    expect run_command("check --assume-current --min-lines 80 unit.info e2e.info")
      == CommandResult { stdout: loaded_check }
  })
}

test "a line number or a checksum refutes a record with another tool's version" with scenarios {
  in_project(fee_project, () => {
    write_file(
      "unit.info",
      record_text("src/fee.c", "VER:9f2c1ab {unit_hits} DA:11,1")
        + record_text("src/tax.c", "VER:41d07ee DA:1,1 DA:2,1,123cc4167898ae3b707681c7c483a19b"),
    )

    rows = "  Job        Path\n  unit.info  src/fee.c\n  unit.info  src/tax.c\n"
    expect run_command("check --assume-current --min-lines 50 unit.info")
      == with_problems("{unloaded_check}\n{other_revision_problem}{rows}\n{undecided}")
  })
}

test "an old stamp is left out where another tool's version is taken" with scenarios {
  older = stamp_line("int tax(int n);\n")
  in_project(fee_project, () => {
    write_file("change.diff", fee_diff)
    write_file("unit.info", record_text("src/fee.c", "VER:9f2c1ab {unit_hits}"))
    write_file("e2e.info", record_text("src/tax.c", "{older} DA:1,1 DA:2,1"))

    rows = "  Job       Path\n  e2e.info  src/tax.c\n"
    expect run_command(
      "check --assume-current --diff change.diff --min-lines 50 unit.info e2e.info"
    ) == with_problems("{unit_check}\n{other_revision_problem}{rows}\n{undecided}")
  })
}

const disputed_check = """
  Coverage of the project
    Lines          Branches     File and what's untested
      3/5   60.0%       0/0  -  (total)
      1/3   33.3%       0/0  -  a.c:2-3
      2/2  100.0%       0/0  -  b.c

  {other_revision_problem}  Job       Path
    new.info  a.c
    old.info  a.c

  {undecided}
  """

test "two versions of a file leave its stamped record in, and the jobs' other files"
    with scenarios {
  a_source = "a();\nb();\nc();\n"
  in_project([("a.c", a_source), ("b.c", "d();\ne();\n")], () => {
    write_file(
      "old.info",
      record_text("a.c", "VER:r1 DA:1,1 DA:2,1 DA:3,0")
        + record_text("b.c", "VER:r1 DA:1,1 DA:2,0"),
    )
    write_file(
      "new.info",
      record_text("a.c", "VER:r2 DA:1,1 DA:2,0 DA:3,1")
        + record_text("b.c", "VER:r1 DA:1,0 DA:2,1"),
    )
    write_file("stamped.info", record_text("a.c", "{stamp_line(a_source)} DA:1,1 DA:2,0 DA:3,0"))

    expect run_command("check --assume-current --min-lines 50 new.info stamped.info old.info")
      == with_problems(disputed_check)
  })
}

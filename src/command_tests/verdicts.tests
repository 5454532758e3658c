// What `check` counts, and when it passes, fails or is undecided.
import server/scenarios { CommandResult, run_command, write_file }
import ../main { in_project }
import ../samples { record_text }
import ./fixtures { fee_check, fee_diff, fee_project, fee_stamp, stamp_line, undecided, unit_hits }

const project_check = """
  Coverage of the project
    Lines         Branches         File and what's untested
     7/11  63.6%       4/6  66.6%  (total)
      6/8  75.0%       4/6  66.6%  src/fee.c:3,... and branches on 2,...
    and 2 more, which --all lists

  FAIL: branches are below 66.7%

  """

test "check judges a whole project, and --top never affects its total" with scenarios {
  id_source = "int id(int n) \{ return n; }\n"
  in_project(fee_project, () => {
    write_file("src/id.c", id_source)
    write_file(
      "unit.info",
      record_text("/ci/1/src/fee.c", "{fee_stamp} {unit_hits}")
        + record_text("/ci/1/src/id.c", "{stamp_line(id_source)} DA:1,4"),
    )

    command = "check --min-lines 63.6 --min-branches 66.7 unit.info e2e.info"
    expect run_command("{command} --top 1") == CommandResult { exit_code: 4, stdout: project_check }
    expect run_command("{command} --top 0").stdout
      .contains("7/11  63.6%       4/6  66.6%  (total)\n  and 3 more, which --all lists\n")

    whole = run_command("{command} --top 1 --all").stdout
    expect whole.contains("  src/fee.c:3,8 and branches on 2,7\n")
      and whole.contains("  src/id.c\n")
  })
}

test "check's last line and exit code say which minimums were missed" with scenarios {
  (minimums, exit_code, last_line) = each(
    ("--min-lines 60", 0, "PASS"),
    ("--min-branches 66.6", 0, "PASS"),
    ("--min-lines 60.1 --min-branches 0", 4, "FAIL: lines are below 60.1%"),
    ("--min-branches 100", 4, "FAIL: branches are below 100.0%"),
    (
      "--min-branches 70 --min-lines 80",
      4,
      "FAIL: lines are below 80.0% and branches are below 70.0%",
    ),
  )

  in_project(fee_project, () => {
    outcome = run_command("check {minimums} unit.info e2e.info")
    expect outcome.exit_code == exit_code and outcome.stderr == ""
    expect outcome.stdout.ends_with("src/tax.c:1-2\n\n{last_line}\n")
  })
}

test "check needs a minimum, from 0 to 100" with scenarios {
  in_project(fee_project, () => {
    outcome = run_command("check unit.info {each("", "--min-lines 100.1", "--min-branches 1.25")}")
    expect outcome.exit_code == 2 and outcome.stdout == "" and outcome.stderr.contains("--min-")
  })
}

test "check lists just the problems, and any of them leaves it undecided" with scenarios {
  in_project(fee_project, () => {
    write_file("stray.c", "// LCOV_EXCL_STOP\n")
    write_file("x.info", record_text("src/tax.c", "DA:1,1") + record_text("/usr/stdio.h", "DA:9,1"))
    outcome = run_command("check --assume-current --min-lines {each(0, 100)} x.info")
    expect outcome.exit_code == 1 and not outcome.stdout.contains("stdio.h")
    expect outcome.stdout.ends_with("  stray.c:1\n\n{undecided}")
  })
}

test "check judges just the lines that a diff adds" with scenarios {
  in_project(fee_project, () => {
    write_file("change.diff", fee_diff)
    command = "check --diff change.diff {each("unit.info e2e.info", "e2e.info unit.info")}"
    expect run_command("{command} --min-lines 75 --min-branches 75")
      == CommandResult { stdout: "{fee_check}\nPASS\n" }

    failure = "FAIL: lines are below 75.1% and branches are below 80.0%"
    expect run_command("{command} --min-lines 75.1 --min-branches 80")
      == CommandResult { exit_code: 4, stdout: "{fee_check}\n{failure}\n" }
  })
}

const idle_diff = """
  diff --git a/README.md b/README.md
  index fd13f68..814d5b0 100644
  --- a/README.md
  +++ b/README.md
  @@ -1 +1 @@
  -Fees
  +Fees and taxes
  diff --git a/src/tax.c b/src/tax.c
  index 94bcc08..5b840ba 100644
  --- a/src/tax.c
  +++ b/src/tax.c
  @@ -1,4 +1,3 @@
   int tax(int n) \{
  -  log(n);
     return n / 5;
   }

  """

const idle_check = """
  Coverage of the change
    Lines     Branches     File and what's untested
      0/0  -       0/0  -  (total)

  PASS

  """

test "a change with nothing to count passes" with scenarios {
  in_project(fee_project, () => {
    write_file("README.md", "Fees and taxes\n")
    write_file("change.diff", each(idle_diff, ""))
    expect run_command("check --diff change.diff --min-lines 100 unit.info")
      == CommandResult { stdout: idle_check }
  })
}

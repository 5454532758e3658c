// Runs the real main on a simulated machine. Only this file can name it, so the tests in
// command_tests/, which has a file for each group of rules, start from here.
import codec
import server/scenarios { CommandResult, run_command, start_command, write_file }
import ./command_tests/fixtures {
  covered_project, e2e_hits, fee_check, fee_diff, fee_project, fee_source, fee_stamp, hits_on,
  other_revision_problem, problems_complaint, refused, sign_project, sign_source, stamp_into,
  stamp_line, stray_mark_problem, undecided, unit_check, unit_hits, unknown_language_problem,
  unknown_version_problem, unstamped_problem, whole_report, with_problems,
}
import ./md5
import ./samples { record_text }

// Each file's path and contents.
pub type Project = List<(Text, Text)>

// Runs a test's commands in a folder that starts with these files.
pub fn in_project(project: Project, scene: fn()) {
  scenarios.run(main, autostart: false, () => {
    for (path, contents) in project { write_file(path, contents) }
    scene()
  })
}

test "reports on two jobs, in either order" with scenarios {
  in_project(sign_project, () => {
    jobs = each("unit.info browser.info", "browser.info unit.info ./browser.info")
    expect run_command("report --assume-current {jobs}") == CommandResult { stdout: whole_report }
  })
}

test "records with no stamp are left out unless the user vouches for them" with scenarios {
  in_project(sign_project, () => {
    outcome = run_command("report unit.info")
    expect outcome.exit_code == 1
    expect outcome.stderr == problems_complaint
    expect outcome.stdout.contains("0/9  0.0%       0/0  -  (total)")
    expect outcome.stdout.ends_with(
      "{unstamped_problem}  Job        Path\n  unit.info  /ci/1/src/sign.c\n"
    )
  })
}

test "stamped records give the same report, and need nobody to vouch for them" with scenarios {
  in_project(sign_project, () => {
    stamp_into("unit.info", "unit.info")
    stamp_into("browser.info", "browser.info")
    expect run_command("report unit.info browser.info") == CommandResult { stdout: whole_report }
  })
}

test "a job that tested an older revision is left out" with scenarios {
  in_project(sign_project, () => {
    stamp_into("old.info", "unit.info")
    write_file("src/sign.c", sign_source.replace("n < 0", "n > 0"))
    stamp_into("new.info", "browser.info --suite web")

    outcome = run_command("report old.info new.info {each("", "--assume-current")}")
    expect outcome.exit_code == 1
    expect outcome.stdout.contains("3/9  33.3%")
    expect outcome.stdout.contains("3         1     1  web\n")
    expect outcome.stdout.ends_with(
      "{other_revision_problem}  Job       Path\n  old.info  src/sign.c\n"
    )

    again = run_command("stamp old.info")
    expect again.exit_code == 1 and again.stdout == "" and again.stderr.contains("another revision")
  })
}

test "a stray mark is a problem, and a system header isn't" with scenarios {
  in_project(sign_project, () => {
    write_file(
      "x.info",
      record_text("src/sign.c", "DA:1,1") + record_text("/usr/stdio.h", "DA:9,1"),
    )
    expect run_command("report --assume-current x.info").exit_code == 0

    write_file("stray.c", "int a;\n// LCOV_EXCL_START\nint b;\n")
    outcome = run_command("report --assume-current x.info")
    expect outcome.exit_code == 1
    expect outcome.stdout.ends_with(
      "{stray_mark_problem}  Mark             Where\n  LCOV_EXCL_START  stray.c:2\n"
    )
  })
}

test "options choose the files that count" with scenarios {
  in_project(sign_project, () => {
    report = "report --assume-current unit.info"
    expect run_command("{report} --exclude old").stdout.contains(" 3/6 ")
    expect not run_command("{report} --exclude old").stdout.contains("unused.c")
    expect run_command("{report} --include 'unit.*'").stdout.contains("  unit.info\n")
    expect not run_command("{report} --source src").stdout.contains("src/")
    expect run_command("{report} --map /ci/1=elsewhere").stdout.contains(" 0/9 ")
    expect run_command("{report} --top 0").stdout.contains("and 1 more, which --all lists")
    expect run_command("{report} --top 0 --all").stdout.contains("unused.c")
  })
}

test "the first --suite that matches a job names its suite" with scenarios {
  in_project(sign_project, () => {
    jobs = "--assume-current unit.info browser.info"
    expect run_command("report {jobs} --suite 'all=*.info'").stdout
      .contains("4         2     2  all\n")

    split = run_command("report {jobs} --suite 'web=b*' --suite 'rest=*'").stdout
    expect split.contains("1  rest\n      1         1     1  web\n")
  })
}

test "--suite matches tracefiles that are named by their whole paths" with scenarios {
  in_project(sign_project, () => {
    for job in 1..=2 {
      write_file("/jobs/unit-{job}.info", record_text("src/sign.c", "DA:1,1"))
    }

    jobs = "--assume-current /jobs/unit-1.info /jobs/unit-2.info"
    expect run_command("report {jobs} --suite 'unit=/jobs/unit-*'").stdout
      .contains("1         0     2  unit\n")
  })
}

test "a name can't send control characters to the terminal" with scenarios {
  in_project(sign_project, () => {
    write_file("src/a\u{1b}[2J.c", "int a;")
    write_file("x.info", "TN:\u{1b}[2J\n{record_text("src/sign.c", "DA:1,1")}")
    expect not run_command("report --assume-current x.info").stdout.has(0x1b)
  })
}

test "input that can't be used stops the run before anything is printed" with scenarios {
  in_project(sign_project, () => {
    write_file("cut.info", "SF:src/sign.c\nDA:1,1")
    expect run_command("report unit.info cut.info")
      == refused("cut.info:2: a record has no end_of_record, so the file may have been cut short")
    expect run_command("report x") == refused(`"x": no such file or folder`)
    expect run_command("report unit.info --source x") == refused(`"x": no such file or folder`)
    expect run_command("report unit.info --exclude src")
      == refused("found no source files (check --source, --include and --exclude)")
    expect run_command(each("", "report", "report unit.info --exclude '['")).exit_code == 2
  })
}

// A thorough run damages these tracefiles, which between them have every kind of line.
test "stamps and reports tracefiles in the styles of Node and lcov 2.2" with scenarios {
  node = "FN:1,sign FN:6,twice FNDA:1,sign FNDA:0,twice FNF:2 FNH:1 BRDA:1,0,0,1 BRDA:3,1,0,0 BRF:2"
  lcov = "VER:r12 FNL:0,1,5 FNA:0,1,sign BRDA:2,e0,1,- MCDC:2,1,t,1,0,n DA:3,1 LF:1 LH:1"
  checksum = codec.base64(md5.digest("  return 1;"))
  in_project(sign_project, () => {
    write_file("node.info", "TN:\n{record_text("src/sign.c", "{node} BRH:1 DA:1,1 DA:3,0")}")
    write_file("lcov.info", "TN:c\n{record_text("/ci/src/sign.c", "{lcov} DA:4,1,{checksum}")}")
    stamp_into("stamped.info", "lcov.info")
    outcome = run_command("report --assume-current node.info stamped.info")
    expect outcome.exit_code == 0
    expect outcome.stdout.contains("3/6  50.0%       1/3  33.3%  (total)")
  })
}

test "a reader that goes away ends the tool with 141" with scenarios {
  in_project(sign_project, () => {
    process = start_command("report --assume-current unit.info")
    process.close_output()
    expect process.wait_for_exit(1m) == 141
  })
}

// A job has a record of v.inl, and none of OLD.CPP or run.sh.
const odd_extensions_project: Project = [
  ("src/a.cpp", "a();\nb();\n"),
  ("src/v.inl", "c();\nd();\ne();\n"),
  ("src/OLD.CPP", "// Old code.\nf();\ng();\n"),
  ("src/run.sh", "echo 1\n"),
  (
    "u.info",
    record_text("/ci/src/a.cpp", "DA:1,1 DA:2,1")
      + record_text("/ci/src/v.inl", "DA:1,0 DA:2,0 DA:3,0"),
  ),
]

const known_files_report = """
  Coverage by folder
    Lines         Branches     Folder
      2/4  50.0%       0/0  -  (total)
      2/4  50.0%       0/0  -  src/

  Longest untested stretches
    Lines  Where
        2  src/OLD.CPP:2-3

  Files that no job loaded
    Lines  File
        2  src/OLD.CPP

  What each suite alone reaches
    Lines  Branches  Jobs  Suite
        2         0     1  u.info

  Only in u.info
    Lines  Branches  Where
        2         0  src/a.cpp:1-2

  """

test "a record that's left out for its file's extension is a problem" with scenarios {
  in_project(odd_extensions_project, () => {
    rows = "  Job     Path\n  u.info  /ci/src/v.inl\n"
    expect run_command("report --assume-current u.info")
      == with_problems("{known_files_report}\n{unknown_language_problem}{rows}")
  })
}

test "a record of an unknown extension can be excluded, or stamped and included" with scenarios {
  in_project(odd_extensions_project, () => {
    expect run_command("report --assume-current --exclude '*.inl' u.info")
      == CommandResult { stdout: known_files_report }

    stamp_into("u.info", "u.info")
    outcome = run_command("report --include '*.inl' u.info")
    expect outcome.exit_code == 0 and outcome.stdout.contains("2/7  28.5%       0/0  -  (total)")
  })
}

table Extension | text: Str | is_known: Bool {
  lower         | ".cpp"    | true
  upper         | ".CPP"    | true
  unknown       | ".inl"    | false
  missing       | ""        | false
}

// A file with one untested line, and which of the job and the options name it.
data Extra { extension: Extension, is_loaded: Bool, is_included: Bool, is_excluded: Bool }

test "with exit code 0, each file that a job loaded is in the total, unless it's excluded" (
  extras: [Extra; 3],
) with scenarios {
  in_project([], () => {
    write_file("main.c", "f();\n")
    var tracefile = record_text("/ci/main.c", "DA:1,1"), options = ""
    for at, extra in extras {
      name = "extra{at}{extra.extension.text}"
      write_file(name, "f();\n")
      if extra.is_loaded { tracefile.add(record_text("/ci/{name}", "DA:1,0")) }
      if extra.is_included { options.add(" --include {name}") }
      if extra.is_excluded { options.add(" --exclude {name}") }
    }

    write_file("job.info", tracefile)
    stamp_into("job.info", "job.info")
    outcome = run_command("report job.info{options}")

    wanted = extras.filter(extra => not extra.is_excluded)
    counted = wanted.filter(extra => extra.extension.is_known or extra.is_included)
    is_whole = counted.count(extra => extra.is_loaded) == wanted.count(extra => extra.is_loaded)
    expect outcome.stdout.lines()[2].trim().starts_with("1/{1 + counted.size} ")
    expect outcome.exit_code == if is_whole { 0 } else { 1 }
  })
}

const project_check = """
  Coverage of the project
    Lines         Branches         File and what's untested
     7/11  63.6%       4/6  66.6%  (total)
      6/8  75.0%       4/6  66.6%  src/fee.c:3,... and branches on 2,...
    and 2 more, which --all lists

  FAIL: branches are below 66.7%

  """

test "check judges a whole project, and --top never affects its total" with scenarios {
  id_source = "int id(int n) \{ return n; }\n"
  in_project(fee_project, () => {
    write_file("src/id.c", id_source)
    write_file(
      "unit.info",
      record_text("/ci/1/src/fee.c", "{fee_stamp} {unit_hits}")
        + record_text("/ci/1/src/id.c", "{stamp_line(id_source)} DA:1,4"),
    )

    command = "check --min-lines 63.6 --min-branches 66.7 unit.info e2e.info"
    expect run_command("{command} --top 1") == CommandResult { exit_code: 4, stdout: project_check }
    expect run_command("{command} --top 0").stdout
      .contains("7/11  63.6%       4/6  66.6%  (total)\n  and 3 more, which --all lists\n")

    whole = run_command("{command} --top 1 --all").stdout
    expect whole.contains("  src/fee.c:3,8 and branches on 2,7\n")
      and whole.contains("  src/id.c\n")
  })
}

test "check's last line and exit code say which minimums were missed" with scenarios {
  (minimums, exit_code, last_line) = each(
    ("--min-lines 60", 0, "PASS"),
    ("--min-branches 66.6", 0, "PASS"),
    ("--min-lines 60.1 --min-branches 0", 4, "FAIL: lines are below 60.1%"),
    ("--min-branches 100", 4, "FAIL: branches are below 100.0%"),
    (
      "--min-branches 70 --min-lines 80",
      4,
      "FAIL: lines are below 80.0% and branches are below 70.0%",
    ),
  )

  in_project(fee_project, () => {
    outcome = run_command("check {minimums} unit.info e2e.info")
    expect outcome.exit_code == exit_code and outcome.stderr == ""
    expect outcome.stdout.ends_with("src/tax.c:1-2\n\n{last_line}\n")
  })
}

test "check needs a minimum, from 0 to 100" with scenarios {
  in_project(fee_project, () => {
    outcome = run_command("check unit.info {each("", "--min-lines 100.1", "--min-branches 1.25")}")
    expect outcome.exit_code == 2 and outcome.stdout == "" and outcome.stderr.contains("--min-")
  })
}

test "check lists just the problems, and any of them leaves it undecided" with scenarios {
  in_project(fee_project, () => {
    write_file("stray.c", "// LCOV_EXCL_STOP\n")
    write_file("x.info", record_text("src/tax.c", "DA:1,1") + record_text("/usr/stdio.h", "DA:9,1"))
    outcome = run_command("check --assume-current --min-lines {each(0, 100)} x.info")
    expect outcome.exit_code == 1 and not outcome.stdout.contains("stdio.h")
    expect outcome.stdout.ends_with("  stray.c:1\n\n{undecided}")
  })
}

test "check judges just the lines that a diff adds" with scenarios {
  in_project(fee_project, () => {
    write_file("change.diff", fee_diff)
    command = "check --diff change.diff {each("unit.info e2e.info", "e2e.info unit.info")}"
    expect run_command("{command} --min-lines 75 --min-branches 75")
      == CommandResult { stdout: "{fee_check}\nPASS\n" }

    failure = "FAIL: lines are below 75.1% and branches are below 80.0%"
    expect run_command("{command} --min-lines 75.1 --min-branches 80")
      == CommandResult { exit_code: 4, stdout: "{fee_check}\n{failure}\n" }
  })
}

const mixed_diff = """
  diff --git a/.ci/run.py b/.ci/run.py
  new file mode 100644
  index 0000000..d9c4f76
  --- /dev/null
  +++ b/.ci/run.py
  @@ -0,0 +1 @@
  +run()
  diff --git a/README.md b/README.md
  index fd13f68..465aadb 100644
  --- a/README.md
  +++ b/README.md
  @@ -1,0 +2 @@ Fees
  +and prices
  diff --git "a/src/caf\\303\\251.c" "b/src/caf\\303\\251.c"
  new file mode 100644
  index 0000000..37b9303
  --- /dev/null
  +++ "b/src/caf\\303\\251.c"
  @@ -0,0 +1,5 @@
  +// Prices.
  +int price(void) \{
  +  return 3;
  +
  +}
  \\ No newline at end of file
  diff --git a/src/gone.c b/src/gone.c
  deleted file mode 100644
  index d481b56..0000000
  --- a/src/gone.c
  +++ /dev/null
  @@ -1 +0,0 @@
  -void gone(void);
  diff --git a/src/old name.c b/src/new name.c
  similarity index 90%
  rename from src/old name.c
  rename to src/new name.c
  index c1967b1..3954e69 100644
  --- a/src/old name.c\t
  +++ b/src/new name.c\t
  @@ -4,0 +5 @@ int a(int i) \{
  +++ i;
  diff --git a/src/tax.c b/src/tax.c
  index 5b840ba..9f12c5e 100644
  --- a/src/tax.c
  +++ b/src/tax.c
  @@ -2 +2,2 @@ int tax(int n) \{
  -  return n / 5;
  +  if (n < 0) abort(); // LCOV_EXCL_LINE
  +  return n / 4;
  diff --git a/test/t.c b/test/t.c
  index 8207547..f2d0f84 100644
  --- a/test/t.c
  +++ b/test/t.c
  @@ -1,0 +2 @@ t();
  +u();

  """

const mixed_check = """
  Coverage of the change
    Lines          Branches     File and what's untested
      1/4   25.0%       0/0  -  (total)
      0/2    0.0%       0/0  -  src/café.c:2-3
      0/1    0.0%       0/0  -  src/new name.c:5
      1/1  100.0%       0/0  -  src/tax.c

  FAIL: lines are below 50.0%

  """

test "check reads new, deleted, renamed and quoted files from standard input" with scenarios {
  in_project([], () => {
    write_file(
      "src/tax.c",
      "int tax(int n) \{\n  if (n < 0) abort(); // LCOV_EXCL_LINE\n  return n / 4;\n}\n",
    )
    write_file(
      "src/new name.c",
      "int a(int i) \{\n  i *= 2;\n  i *= 3;\n  i *= 4;\n++ i;\n  return i;\n}\n",
    )
    write_file("src/café.c", "// Prices.\nint price(void) \{\n  return 3;\n\n}")
    write_file("README.md", "Fees\nand prices\n")
    write_file("test/t.c", "t();\nu();\n")
    write_file(".ci/run.py", "run()\n")
    write_file(
      "unit.info",
      record_text("/ci/1/src/tax.c", "DA:1,1 DA:2,1 DA:3,1 BRDA:2,0,0,0 BRDA:2,0,1,1")
        + record_text("/ci/1/src/new name.c", "DA:1,0 DA:2,0 DA:3,0 DA:4,0 DA:5,0 DA:6,0"),
    )

    options = "--min-lines 50 --min-branches 100 --assume-current --exclude test"
    expect run_command("check --diff - {options} unit.info", input: mixed_diff)
      == CommandResult { exit_code: 4, stdout: mixed_check }
  })
}

const idle_diff = """
  diff --git a/README.md b/README.md
  index fd13f68..814d5b0 100644
  --- a/README.md
  +++ b/README.md
  @@ -1 +1 @@
  -Fees
  +Fees and taxes
  diff --git a/src/tax.c b/src/tax.c
  index 94bcc08..5b840ba 100644
  --- a/src/tax.c
  +++ b/src/tax.c
  @@ -1,4 +1,3 @@
   int tax(int n) \{
  -  log(n);
     return n / 5;
   }

  """

const idle_check = """
  Coverage of the change
    Lines     Branches     File and what's untested
      0/0  -       0/0  -  (total)

  PASS

  """

test "a change with nothing to count passes" with scenarios {
  in_project(fee_project, () => {
    write_file("README.md", "Fees and taxes\n")
    write_file("change.diff", each(idle_diff, ""))
    expect run_command("check --diff change.diff --min-lines 100 unit.info")
      == CommandResult { stdout: idle_check }
  })
}

test "a job of another revision leaves a change undecided" with scenarios {
  older = stamp_line(fee_source.replace("900", "800"))
  in_project(fee_project, () => {
    write_file("e2e.info", record_text("/build/app/src/fee.c", "{older} {e2e_hits}"))
    write_file("change.diff", fee_diff)

    rows = "  Job       Path\n  e2e.info  /build/app/src/fee.c\n"
    expect run_command("check --diff change.diff --min-lines 50 unit.info e2e.info")
      == with_problems("{unit_check}\n{other_revision_problem}{rows}\n{undecided}")
  })
}

test "a diff that can't be used stops the run before anything is printed" with scenarios {
  in_project(fee_project, () => {
    command = "check --min-lines 0 unit.info --diff"
    write_file("change.diff", fee_diff.replace("900", "800"))
    expect run_command("{command} change.diff")
      == refused("src/fee.c:5: this line differs in the diff, which must be of another revision")
    expect run_command("{command} -", input: fee_diff.trim_suffix(" }\n"))
      == refused("standard input:15: a hunk is cut short (in the changes to src/fee.c)")
    expect run_command("{command} e2e.info")
      == refused("e2e.info:1: this isn't what git diff writes")
    expect run_command("{command} x") == refused(`"x": no such file or folder`)
  })
}

test "a diff's paths are from the top of the source folder, whatever --map says" with scenarios {
  in_project(fee_project, () => {
    write_file("app/src/fee.c", fee_source)
    write_file("change.diff", fee_diff.replace("/src/", "/app/src/"))
    command = "check --source app --min-lines 80 unit.info {each("", "--map app=.")} --diff"
    outcome = run_command("{command} change.diff")
    expect outcome.exit_code == 2 and outcome.stdout == ""
    expect outcome.stderr.starts_with("covmerge: app/src/fee.c: the diff adds lines")
    expect run_command("{command} -", input: fee_diff).exit_code == 4
  })
}

test "a path that gains lines has to exist or be excluded, even if it isn't source" with scenarios {
  (path, exit_code) = each(
    ("out/a.c", 0),
    ("vendor/gone.c", 0),
    ("gone.md", 2),
    ("out/gone.c", 2),
    ("src/fee.c/a.c", 2),
    ("../src/fee.c", 2),
    ("/src/fee.c", 2),
    ("", 2),
  )

  in_project(fee_project, () => {
    write_file(".gitignore", "out/\n")
    write_file("out/a.c", "")
    command = "check --diff - --min-lines 100 --exclude vendor unit.info"
    outcome = run_command(command, input: fee_diff.replace("src/fee.c", path))
    expect outcome.exit_code == exit_code
    expect outcome.stderr.starts_with("covmerge: {path}: the diff adds lines") == (exit_code == 2)
  })
}

const binary_diff = """
  diff --git a/logo.png b/logo.png
  index daa8f61..ebc43fd 100644
  Binary files a/logo.png and b/logo.png differ
  {fee_diff}diff --git a/src/old.c b/src/old.c
  deleted file mode 100644
  index 04707a4..0000000
  Binary files a/src/old.c and /dev/null differ
  diff --git a/src/tax.c b/src/tax.c
  index 4ca4c68..5b840ba 100644
  Binary files a/src/tax.c and b/src/tax.c differ

  """

test "a binary change is refused just if it's to a source file" with scenarios {
  (path, options, is_source) = each(
    ("src/tax.c", "", true),
    ("src/tax.c", "--exclude src/tax.c", false),
    ("rates.inl", "--include '*.inl'", true),
    ("rates.inl", "", false),
    (".hidden/a.c", "", false),
    ("src/gone.png", "", false),
    ("src/gone.c", "--exclude gone.c", false),
  )

  complaint = "the diff gives this source file as binary, so its lines can't be checked"
  in_project(fee_project, () => {
    for other in ["logo.png", "rates.inl", ".hidden/a.c"] { write_file(other, "picture") }
    write_file("change.diff", binary_diff.replace("src/tax.c", path))
    outcome = run_command("check --diff change.diff --min-lines 75 {options} unit.info e2e.info")
    expect outcome
      == if is_source {
        refused("{path}: {complaint} (use git diff --text)")
      } else {
        CommandResult { stdout: "{fee_check}\nPASS\n" }
      }
  })
}

// Each job's tool has written its own version of fee.c.
fn write_foreign_jobs(unit_version: Str, e2e_version: Str) {
  unit = "VER:{unit_version} {unit_hits}"
  e2e = "VER:{e2e_version} {e2e_hits}"
  write_file("unit.info", "TN:unit\n{record_text("/ci/1/src/fee.c", unit)}")
  write_file("e2e.info", "TN:e2e\n{record_text("/build/src/fee.c", e2e)}")
}

const foreign_report = """
  Coverage by folder
    Lines         Branches         Folder
     6/10  60.0%       4/6  66.6%  (total)
     6/10  60.0%       4/6  66.6%  src/

  Longest untested stretches
    Lines  Where
        2  src/tax.c:1-2
        1  src/fee.c:3
        1  src/fee.c:8

  Files that no job loaded
    Lines  File
        2  src/tax.c

  What each suite alone reaches
    Lines  Branches  Jobs  Suite
        2         2     1  unit
        1         1     1  e2e

  Only in unit
    Lines  Branches  Where
        2         2  src/fee.c:7,9 and branches on 5,7

  Only in e2e
    Lines  Branches  Where
        1         1  src/fee.c:6 and branches on 5

  """

const both_jobs = "  Job        Path\n  e2e.info   /build/src/fee.c\n  unit.info  /ci/1/src/fee.c\n"

const unloaded_check = """
  Coverage of the project
    Lines        Branches     File and what's untested
     0/10  0.0%       0/0  -  (total)
      0/8  0.0%       0/0  -  src/fee.c:1-3,5-9
      0/2  0.0%       0/0  -  src/tax.c:1-2

  """

test "records with another tool's version count only if the user vouches for them" with scenarios {
  in_project(fee_project, () => {
    write_foreign_jobs("9f2c1ab", "9f2c1ab")
    expect run_command("report --assume-current unit.info e2e.info")
      == CommandResult { stdout: foreign_report }
    expect run_command("check --min-lines 50 unit.info e2e.info")
      == with_problems("{unloaded_check}\n{unknown_version_problem}{both_jobs}\n{undecided}")
  })
}

test "two versions of a file aren't combined, even if the user vouches for them" with scenarios {
  in_project(fee_project, () => {
    write_foreign_jobs("9f2c1ab", "41d07ee")
    jobs = each("unit.info e2e.info", "e2e.info unit.info")
    expect run_command("check --assume-current --min-lines 50 {jobs}")
      == with_problems("{unloaded_check}\n{other_revision_problem}{both_jobs}\n{undecided}")
  })
}

const loaded_check = """
  Coverage of the project
    Lines          Branches         File and what's untested
     8/10   80.0%       4/6  66.6%  (total)
      6/8   75.0%       4/6  66.6%  src/fee.c:3,8 and branches on 2,7
      2/2  100.0%       0/0      -  src/tax.c

  PASS

  """

test "each file may have its own version, and records with none beside it" with scenarios {
  in_project(fee_project, () => {
    tax = "SF:src/tax.c\nVER:2026-11-03 14:02:11\nDA:1,1\nDA:2,1\nend_of_record\n"
    write_file("unit.info", record_text("src/fee.c", "VER:9f2c1ab {unit_hits}") + tax)
    write_file("e2e.info", record_text("src/fee.c", e2e_hits))
    expect run_command("check --assume-current --min-lines 80 unit.info e2e.info")
      == CommandResult { stdout: loaded_check }
  })
}

test "a line number or a checksum refutes a record with another tool's version" with scenarios {
  in_project(fee_project, () => {
    write_file(
      "unit.info",
      record_text("src/fee.c", "VER:9f2c1ab {unit_hits} DA:11,1")
        + record_text("src/tax.c", "VER:41d07ee DA:1,1 DA:2,1,123cc4167898ae3b707681c7c483a19b"),
    )

    rows = "  Job        Path\n  unit.info  src/fee.c\n  unit.info  src/tax.c\n"
    expect run_command("check --assume-current --min-lines 50 unit.info")
      == with_problems("{unloaded_check}\n{other_revision_problem}{rows}\n{undecided}")
  })
}

test "an old stamp is left out where another tool's version is taken" with scenarios {
  older = stamp_line("int tax(int n);\n")
  in_project(fee_project, () => {
    write_file("change.diff", fee_diff)
    write_file("unit.info", record_text("src/fee.c", "VER:9f2c1ab {unit_hits}"))
    write_file("e2e.info", record_text("src/tax.c", "{older} DA:1,1 DA:2,1"))

    rows = "  Job       Path\n  e2e.info  src/tax.c\n"
    expect run_command(
      "check --assume-current --diff change.diff --min-lines 50 unit.info e2e.info"
    ) == with_problems("{unit_check}\n{other_revision_problem}{rows}\n{undecided}")
  })
}

const headers_source = """
  // One ` opens nothing here.
  // A note.
  const headers = `
  /*
    X-Frame-Options: DENY
  `;
  function charge(n) \{
    return n * 2;
  }
  const sources = "**/x.js";
  // The end.

  """

const strings_check = """
  Coverage of the project
    Lines          Branches     File and what's untested
     1/17    5.8%       0/0  -  (total)
      0/7    0.0%       0/0  -  h.js:3-8,10
      0/4    0.0%       0/0  -  page.py:1-4
      0/3    0.0%       0/0  -  bill.rb:2-4
      0/1    0.0%       0/0  -  fee.lua:2
      0/1    0.0%       0/0  -  tax.jl:2
      1/1  100.0%       0/0  -  ok.c

  FAIL: lines are below 10.0%

  """

test "code that only looks like a comment is untested if no job loaded it" with scenarios {
  in_project(covered_project, () => {
    write_file("h.js", headers_source)
    write_file("page.py", "def page(n):\n    return f\"\"\"\n# Total: \{n * 2}\n\"\"\"\n#======\n")
    write_file("bill.rb", "# A note.\nputs <<TEXT\n#\{charge(1)}\nTEXT\n")
    write_file("fee.lua", "-- A note.\n--[[ old ]] charge(1)\n")
    write_file("tax.jl", "# A note.\n#= old =# charge(1)\n")
    expect run_command("check --min-lines 10 ok.info")
      == CommandResult { exit_code: 4, stdout: strings_check }
  })
}

const cut_text_diff = """
  diff --git a/data.json b/data.json
  new file mode 100644
  index 0000000..73ee80f
  --- /dev/null
  +++ b/data.json
  @@ -0,0 +1 @@
  +[1, 2, 3,
  """

const cut_binary_diff = """
  diff --git a/logo.png b/logo.png
  new file mode 100644
  index 0000000000000000000000000000000000000000..03b3aa27f2f07765fa06acc5607dd6d667c07cfe
  GIT binary patch
  literal 257
  zcmWO0IROJf48XuZve!Qxzx*NODizb\{r%MbKeOF`|9-YFxT4fIT+B^V<J|!bJbwNx5
  zMa#=ixK8lBBW4k9p_+YL<vp)#X;1-jl(5MqWvqK2wV4Y`<WysE2f*F3kC>E9N-H@q

  """

test "a diff that's cut inside a line or a binary patch doesn't pass" with scenarios {
  in_project(covered_project, () => {
    write_file("data.json", "[1, 2, 3, 4, 5, 6]\n")
    write_file("logo.png", "picture")
    write_file("new.c", "untested();\n")
    diff = each(cut_text_diff, cut_binary_diff)
    outcome = run_command("check --diff - --min-lines 100 ok.info", input: diff)
    expect outcome.exit_code == 2 and outcome.stdout == "" and outcome.stderr.contains("cut short")
  })
}

const mnemonic_diff = """
  diff --git c/src/fee.js w/src/fee.js
  index 315cb1a..5e8bf01 100644
  Binary files c/src/fee.js and w/src/fee.js differ

  """

test "a source file's binary change doesn't pass because its path looks missing" with scenarios {
  in_project(covered_project, () => {
    write_file(".gitattributes", "*.js -diff\n")
    write_file("src/fee.js", "fee();\nuntested();\n")
    outcome = run_command("check --diff - --min-lines 100 ok.info", input: mnemonic_diff)
    expect outcome.exit_code == 2 and outcome.stdout == "" and outcome.stderr.contains("src/fee.js")
  })
}

const other_binaries_diff = """
  diff --git a/art/logo.png b/art/logo.png
  new file mode 100644
  index 0000000000000000000000000000000000000000..02ad88d187bd7083f43d4d24a284e00bf72c2c56
  GIT binary patch
  literal 8
  PcmZQ5$V@INElLFd3-tp1

  literal 0
  HcmV?d00001

  diff --git a/gen/table.c b/gen/table.c
  new file mode 100644
  index 0000000000000000000000000000000000000000..28a4581302586259b63cfbaef9815f0541d053cb
  GIT binary patch
  literal 6
  NcmZQ5NleN~1po#y0to;B

  literal 0
  HcmV?d00001

  diff --git a/index.js b/index.js
  new file mode 100644
  index 0000000..8b8bd96
  --- /dev/null
  +++ b/index.js
  @@ -0,0 +1 @@
  +top();
  diff --git a/z.png b/z.png
  new file mode 100644
  index 0000000000000000000000000000000000000000..8fbd3327c85fd49a826901df2efe48982dee3770
  GIT binary patch
  literal 2
  JcmZRm0ssJf0DAxc

  literal 0
  HcmV?d00001


  """

const top_check = """
  Coverage of the change
    Lines          Branches     File and what's untested
      1/1  100.0%       0/0  -  (total)
      1/1  100.0%       0/0  -  index.js

  PASS

  """

test "whole binary patches of missing pictures and of an excluded file are passed over"
    with scenarios {
  in_project([("index.js", "top();\n"), ("top.info", hits_on(["/ci/index.js"]))], () => {
    command = "check --assume-current --exclude gen --diff - --min-lines 100 top.info"
    expect run_command(command, input: other_binaries_diff) == CommandResult { stdout: top_check }
  })
}

// What git may put before a file's old and new paths, with --source app.
table Prefixes      | before: Str | after: Str {
  relative          | "a/"        | "b/"
  bare              | ""          | ""
  from_the_top      | "a/app/"    | "b/app/"
  bare_from_the_top | "app/"      | "app/"
  mnemonic          | "i/"        | "w/"
  from_above        | "a/../"     | "b/../"
}

table Binary | path: Str      | is_source: Bool {
  known      | "src/fee.js"   | true
  upper_case | "OLD.CPP"      | true
  hidden     | ".eslintrc.js" | true
  included   | "rates.inl"    | true
  excluded   | "gen/table.c"  | false
  picture    | "logo.png"     | false
}

test "a binary change passes just if it isn't to source, however git writes its path"
    with scenarios {
  (file, prefixes) = (each(Binary.all), each(Prefixes.all))
  paths = "{prefixes.before}{file.path} {prefixes.after}{file.path}"
  body = each(
    "index 315cb1a..5e8bf01 100644\nBinary files {paths.replace(" ", " and ")} differ\n",
    "new file mode 100644\nGIT binary patch\nliteral 2\nJcmZRm0ssJf0DAxc\n\nliteral 0\nHcmV?d00001\n\n",
  )

  in_project([], () => {
    for path in ["ok.c", file.path] { write_file("app/{path}", "f();\n") }
    write_file("ok.info", hits_on(["ok.c"]))
    options = "--source app --include '*.inl' --exclude gen --assume-current --min-lines 100"
    outcome = run_command("check {options} --diff - ok.info", input: "diff --git {paths}\n{body}")
    expect outcome.exit_code == if file.is_source { 2 } else { 0 }
    expect (outcome.stdout == "" and outcome.stderr.contains(file.path)) == file.is_source
  })
}

// Runs the real main on a simulated machine. Only this file can name it, so the tests in
// command_tests/, which has a file for each group of rules, start from here.
import server/scenarios { CommandResult, run_command, write_file }
import ./command_tests/fixtures {
  covered_project, fee_check, fee_diff, fee_project, fee_source, fee_stamp, hits_on, refused,
  stamp_line, undecided, unit_hits,
}
import ./samples { record_text }

// Each file's path and contents.
pub type Project = List<(Text, Text)>

// Runs a test's commands in a folder that starts with these files.
pub fn in_project(project: Project, scene: fn()) {
  scenarios.run(main, autostart: false, () => {
    for (path, contents) in project { write_file(path, contents) }
    scene()
  })
}

const project_check = """
  Coverage of the project
    Lines         Branches         File and what's untested
     7/11  63.6%       4/6  66.6%  (total)
      6/8  75.0%       4/6  66.6%  src/fee.c:3,... and branches on 2,...
    and 2 more, which --all lists

  FAIL: branches are below 66.7%

  """

test "check judges a whole project, and --top never affects its total" with scenarios {
  id_source = "int id(int n) \{ return n; }\n"
  in_project(fee_project, () => {
    write_file("src/id.c", id_source)
    write_file(
      "unit.info",
      record_text("/ci/1/src/fee.c", "{fee_stamp} {unit_hits}")
        + record_text("/ci/1/src/id.c", "{stamp_line(id_source)} DA:1,4"),
    )

    command = "check --min-lines 63.6 --min-branches 66.7 unit.info e2e.info"
    expect run_command("{command} --top 1") == CommandResult { exit_code: 4, stdout: project_check }
    expect run_command("{command} --top 0").stdout
      .contains("7/11  63.6%       4/6  66.6%  (total)\n  and 3 more, which --all lists\n")

    whole = run_command("{command} --top 1 --all").stdout
    expect whole.contains("  src/fee.c:3,8 and branches on 2,7\n")
      and whole.contains("  src/id.c\n")
  })
}

test "check's last line and exit code say which minimums were missed" with scenarios {
  (minimums, exit_code, last_line) = each(
    ("--min-lines 60", 0, "PASS"),
    ("--min-branches 66.6", 0, "PASS"),
    ("--min-lines 60.1 --min-branches 0", 4, "FAIL: lines are below 60.1%"),
    ("--min-branches 100", 4, "FAIL: branches are below 100.0%"),
    (
      "--min-branches 70 --min-lines 80",
      4,
      "FAIL: lines are below 80.0% and branches are below 70.0%",
    ),
  )

  in_project(fee_project, () => {
    outcome = run_command("check {minimums} unit.info e2e.info")
    expect outcome.exit_code == exit_code and outcome.stderr == ""
    expect outcome.stdout.ends_with("src/tax.c:1-2\n\n{last_line}\n")
  })
}

test "check needs a minimum, from 0 to 100" with scenarios {
  in_project(fee_project, () => {
    outcome = run_command("check unit.info {each("", "--min-lines 100.1", "--min-branches 1.25")}")
    expect outcome.exit_code == 2 and outcome.stdout == "" and outcome.stderr.contains("--min-")
  })
}

test "check lists just the problems, and any of them leaves it undecided" with scenarios {
  in_project(fee_project, () => {
    write_file("stray.c", "// LCOV_EXCL_STOP\n")
    write_file("x.info", record_text("src/tax.c", "DA:1,1") + record_text("/usr/stdio.h", "DA:9,1"))
    outcome = run_command("check --assume-current --min-lines {each(0, 100)} x.info")
    expect outcome.exit_code == 1 and not outcome.stdout.contains("stdio.h")
    expect outcome.stdout.ends_with("  stray.c:1\n\n{undecided}")
  })
}

test "check judges just the lines that a diff adds" with scenarios {
  in_project(fee_project, () => {
    write_file("change.diff", fee_diff)
    command = "check --diff change.diff {each("unit.info e2e.info", "e2e.info unit.info")}"
    expect run_command("{command} --min-lines 75 --min-branches 75")
      == CommandResult { stdout: "{fee_check}\nPASS\n" }

    failure = "FAIL: lines are below 75.1% and branches are below 80.0%"
    expect run_command("{command} --min-lines 75.1 --min-branches 80")
      == CommandResult { exit_code: 4, stdout: "{fee_check}\n{failure}\n" }
  })
}

const mixed_diff = """
  diff --git a/.ci/run.py b/.ci/run.py
  new file mode 100644
  index 0000000..d9c4f76
  --- /dev/null
  +++ b/.ci/run.py
  @@ -0,0 +1 @@
  +run()
  diff --git a/README.md b/README.md
  index fd13f68..465aadb 100644
  --- a/README.md
  +++ b/README.md
  @@ -1,0 +2 @@ Fees
  +and prices
  diff --git "a/src/caf\\303\\251.c" "b/src/caf\\303\\251.c"
  new file mode 100644
  index 0000000..37b9303
  --- /dev/null
  +++ "b/src/caf\\303\\251.c"
  @@ -0,0 +1,5 @@
  +// Prices.
  +int price(void) \{
  +  return 3;
  +
  +}
  \\ No newline at end of file
  diff --git a/src/gone.c b/src/gone.c
  deleted file mode 100644
  index d481b56..0000000
  --- a/src/gone.c
  +++ /dev/null
  @@ -1 +0,0 @@
  -void gone(void);
  diff --git a/src/old name.c b/src/new name.c
  similarity index 90%
  rename from src/old name.c
  rename to src/new name.c
  index c1967b1..3954e69 100644
  --- a/src/old name.c\t
  +++ b/src/new name.c\t
  @@ -4,0 +5 @@ int a(int i) \{
  +++ i;
  diff --git a/src/tax.c b/src/tax.c
  index 5b840ba..9f12c5e 100644
  --- a/src/tax.c
  +++ b/src/tax.c
  @@ -2 +2,2 @@ int tax(int n) \{
  -  return n / 5;
  +  if (n < 0) abort(); // LCOV_EXCL_LINE
  +  return n / 4;
  diff --git a/test/t.c b/test/t.c
  index 8207547..f2d0f84 100644
  --- a/test/t.c
  +++ b/test/t.c
  @@ -1,0 +2 @@ t();
  +u();

  """

const mixed_check = """
  Coverage of the change
    Lines          Branches     File and what's untested
      1/4   25.0%       0/0  -  (total)
      0/2    0.0%       0/0  -  src/café.c:2-3
      0/1    0.0%       0/0  -  src/new name.c:5
      1/1  100.0%       0/0  -  src/tax.c

  FAIL: lines are below 50.0%

  """

test "check reads new, deleted, renamed and quoted files from standard input" with scenarios {
  in_project([], () => {
    write_file(
      "src/tax.c",
      "int tax(int n) \{\n  if (n < 0) abort(); // LCOV_EXCL_LINE\n  return n / 4;\n}\n",
    )
    write_file(
      "src/new name.c",
      "int a(int i) \{\n  i *= 2;\n  i *= 3;\n  i *= 4;\n++ i;\n  return i;\n}\n",
    )
    write_file("src/café.c", "// Prices.\nint price(void) \{\n  return 3;\n\n}")
    write_file("README.md", "Fees\nand prices\n")
    write_file("test/t.c", "t();\nu();\n")
    write_file(".ci/run.py", "run()\n")
    write_file(
      "unit.info",
      record_text("/ci/1/src/tax.c", "DA:1,1 DA:2,1 DA:3,1 BRDA:2,0,0,0 BRDA:2,0,1,1")
        + record_text("/ci/1/src/new name.c", "DA:1,0 DA:2,0 DA:3,0 DA:4,0 DA:5,0 DA:6,0"),
    )

    options = "--min-lines 50 --min-branches 100 --assume-current --exclude test"
    expect run_command("check --diff - {options} unit.info", input: mixed_diff)
      == CommandResult { exit_code: 4, stdout: mixed_check }
  })
}

const idle_diff = """
  diff --git a/README.md b/README.md
  index fd13f68..814d5b0 100644
  --- a/README.md
  +++ b/README.md
  @@ -1 +1 @@
  -Fees
  +Fees and taxes
  diff --git a/src/tax.c b/src/tax.c
  index 94bcc08..5b840ba 100644
  --- a/src/tax.c
  +++ b/src/tax.c
  @@ -1,4 +1,3 @@
   int tax(int n) \{
  -  log(n);
     return n / 5;
   }

  """

const idle_check = """
  Coverage of the change
    Lines     Branches     File and what's untested
      0/0  -       0/0  -  (total)

  PASS

  """

test "a change with nothing to count passes" with scenarios {
  in_project(fee_project, () => {
    write_file("README.md", "Fees and taxes\n")
    write_file("change.diff", each(idle_diff, ""))
    expect run_command("check --diff change.diff --min-lines 100 unit.info")
      == CommandResult { stdout: idle_check }
  })
}

test "a diff that can't be used stops the run before anything is printed" with scenarios {
  in_project(fee_project, () => {
    command = "check --min-lines 0 unit.info --diff"
    write_file("change.diff", fee_diff.replace("900", "800"))
    expect run_command("{command} change.diff")
      == refused("src/fee.c:5: this line differs in the diff, which must be of another revision")
    expect run_command("{command} -", input: fee_diff.trim_suffix(" }\n"))
      == refused("standard input:15: a hunk is cut short (in the changes to src/fee.c)")
    expect run_command("{command} e2e.info")
      == refused("e2e.info:1: this isn't what git diff writes")
    expect run_command("{command} x") == refused(`"x": no such file or folder`)
  })
}

test "a diff's paths are from the top of the source folder, whatever --map says" with scenarios {
  in_project(fee_project, () => {
    write_file("app/src/fee.c", fee_source)
    write_file("change.diff", fee_diff.replace("/src/", "/app/src/"))
    command = "check --source app --min-lines 80 unit.info {each("", "--map app=.")} --diff"
    outcome = run_command("{command} change.diff")
    expect outcome.exit_code == 2 and outcome.stdout == ""
    expect outcome.stderr.starts_with("covmerge: app/src/fee.c: the diff adds lines")
    expect run_command("{command} -", input: fee_diff).exit_code == 4
  })
}

test "a path that gains lines has to exist or be excluded, even if it isn't source" with scenarios {
  (path, exit_code) = each(
    ("out/a.c", 0),
    ("vendor/gone.c", 0),
    ("gone.md", 2),
    ("out/gone.c", 2),
    ("src/fee.c/a.c", 2),
    ("../src/fee.c", 2),
    ("/src/fee.c", 2),
    ("", 2),
  )

  in_project(fee_project, () => {
    write_file(".gitignore", "out/\n")
    write_file("out/a.c", "")
    command = "check --diff - --min-lines 100 --exclude vendor unit.info"
    outcome = run_command(command, input: fee_diff.replace("src/fee.c", path))
    expect outcome.exit_code == exit_code
    expect outcome.stderr.starts_with("covmerge: {path}: the diff adds lines") == (exit_code == 2)
  })
}

const binary_diff = """
  diff --git a/logo.png b/logo.png
  index daa8f61..ebc43fd 100644
  Binary files a/logo.png and b/logo.png differ
  {fee_diff}diff --git a/src/old.c b/src/old.c
  deleted file mode 100644
  index 04707a4..0000000
  Binary files a/src/old.c and /dev/null differ
  diff --git a/src/tax.c b/src/tax.c
  index 4ca4c68..5b840ba 100644
  Binary files a/src/tax.c and b/src/tax.c differ

  """

test "a binary change is refused just if it's to a source file" with scenarios {
  (path, options, is_source) = each(
    ("src/tax.c", "", true),
    ("src/tax.c", "--exclude src/tax.c", false),
    ("rates.inl", "--include '*.inl'", true),
    ("rates.inl", "", false),
    (".hidden/a.c", "", false),
    ("src/gone.png", "", false),
    ("src/gone.c", "--exclude gone.c", false),
  )

  complaint = "the diff gives this source file as binary, so its lines can't be checked"
  in_project(fee_project, () => {
    for other in ["logo.png", "rates.inl", ".hidden/a.c"] { write_file(other, "picture") }
    write_file("change.diff", binary_diff.replace("src/tax.c", path))
    outcome = run_command("check --diff change.diff --min-lines 75 {options} unit.info e2e.info")
    expect outcome
      == if is_source {
        refused("{path}: {complaint} (use git diff --text)")
      } else {
        CommandResult { stdout: "{fee_check}\nPASS\n" }
      }
  })
}

const cut_text_diff = """
  diff --git a/data.json b/data.json
  new file mode 100644
  index 0000000..73ee80f
  --- /dev/null
  +++ b/data.json
  @@ -0,0 +1 @@
  +[1, 2, 3,
  """

const cut_binary_diff = """
  diff --git a/logo.png b/logo.png
  new file mode 100644
  index 0000000000000000000000000000000000000000..03b3aa27f2f07765fa06acc5607dd6d667c07cfe
  GIT binary patch
  literal 257
  zcmWO0IROJf48XuZve!Qxzx*NODizb\{r%MbKeOF`|9-YFxT4fIT+B^V<J|!bJbwNx5
  zMa#=ixK8lBBW4k9p_+YL<vp)#X;1-jl(5MqWvqK2wV4Y`<WysE2f*F3kC>E9N-H@q

  """

test "a diff that's cut inside a line or a binary patch doesn't pass" with scenarios {
  in_project(covered_project, () => {
    write_file("data.json", "[1, 2, 3, 4, 5, 6]\n")
    write_file("logo.png", "picture")
    write_file("new.c", "untested();\n")
    diff = each(cut_text_diff, cut_binary_diff)
    outcome = run_command("check --diff - --min-lines 100 ok.info", input: diff)
    expect outcome.exit_code == 2 and outcome.stdout == "" and outcome.stderr.contains("cut short")
  })
}

const mnemonic_diff = """
  diff --git c/src/fee.js w/src/fee.js
  index 315cb1a..5e8bf01 100644
  Binary files c/src/fee.js and w/src/fee.js differ

  """

test "a source file's binary change doesn't pass because its path looks missing" with scenarios {
  in_project(covered_project, () => {
    write_file(".gitattributes", "*.js -diff\n")
    write_file("src/fee.js", "fee();\nuntested();\n")
    outcome = run_command("check --diff - --min-lines 100 ok.info", input: mnemonic_diff)
    expect outcome.exit_code == 2 and outcome.stdout == "" and outcome.stderr.contains("src/fee.js")
  })
}

const other_binaries_diff = """
  diff --git a/art/logo.png b/art/logo.png
  new file mode 100644
  index 0000000000000000000000000000000000000000..02ad88d187bd7083f43d4d24a284e00bf72c2c56
  GIT binary patch
  literal 8
  PcmZQ5$V@INElLFd3-tp1

  literal 0
  HcmV?d00001

  diff --git a/gen/table.c b/gen/table.c
  new file mode 100644
  index 0000000000000000000000000000000000000000..28a4581302586259b63cfbaef9815f0541d053cb
  GIT binary patch
  literal 6
  NcmZQ5NleN~1po#y0to;B

  literal 0
  HcmV?d00001

  diff --git a/index.js b/index.js
  new file mode 100644
  index 0000000..8b8bd96
  --- /dev/null
  +++ b/index.js
  @@ -0,0 +1 @@
  +top();
  diff --git a/z.png b/z.png
  new file mode 100644
  index 0000000000000000000000000000000000000000..8fbd3327c85fd49a826901df2efe48982dee3770
  GIT binary patch
  literal 2
  JcmZRm0ssJf0DAxc

  literal 0
  HcmV?d00001


  """

const top_check = """
  Coverage of the change
    Lines          Branches     File and what's untested
      1/1  100.0%       0/0  -  (total)
      1/1  100.0%       0/0  -  index.js

  PASS

  """

test "whole binary patches of missing pictures and of an excluded file are passed over"
    with scenarios {
  in_project([("index.js", "top();\n"), ("top.info", hits_on(["/ci/index.js"]))], () => {
    command = "check --assume-current --exclude gen --diff - --min-lines 100 top.info"
    expect run_command(command, input: other_binaries_diff) == CommandResult { stdout: top_check }
  })
}

// What git may put before a file's old and new paths, with --source app.
table Prefixes      | before: Str | after: Str {
  relative          | "a/"        | "b/"
  bare              | ""          | ""
  from_the_top      | "a/app/"    | "b/app/"
  bare_from_the_top | "app/"      | "app/"
  mnemonic          | "i/"        | "w/"
  from_above        | "a/../"     | "b/../"
}

table Binary | path: Str      | is_source: Bool {
  known      | "src/fee.js"   | true
  upper_case | "OLD.CPP"      | true
  hidden     | ".eslintrc.js" | true
  included   | "rates.inl"    | true
  excluded   | "gen/table.c"  | false
  picture    | "logo.png"     | false
}

test "a binary change passes just if it isn't to source, however git writes its path"
    with scenarios {
  (file, prefixes) = (each(Binary.all), each(Prefixes.all))
  paths = "{prefixes.before}{file.path} {prefixes.after}{file.path}"
  body = each(
    "index 315cb1a..5e8bf01 100644\nBinary files {paths.replace(" ", " and ")} differ\n",
    "new file mode 100644\nGIT binary patch\nliteral 2\nJcmZRm0ssJf0DAxc\n\nliteral 0\nHcmV?d00001\n\n",
  )

  in_project([], () => {
    for path in ["ok.c", file.path] { write_file("app/{path}", "f();\n") }
    write_file("ok.info", hits_on(["ok.c"]))
    options = "--source app --include '*.inl' --exclude gen --assume-current --min-lines 100"
    outcome = run_command("check {options} --diff - ok.info", input: "diff --git {paths}\n{body}")
    expect outcome.exit_code == if file.is_source { 2 } else { 0 }
    expect (outcome.stdout == "" and outcome.stderr.contains(file.path)) == file.is_source
  })
}

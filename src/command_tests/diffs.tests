// Which diffs `check` reads, and which it refuses. Binary changes are in binaries.tests.
import server/scenarios { CommandResult, run_command, write_file }
import ../main { in_project }
import ../samples { record_text }
import ./fixtures { covered_project, fee_diff, fee_project, fee_source, refused }

const mixed_diff = """
  diff --git a/.ci/run.py b/.ci/run.py
  new file mode 100644
  index 0000000..d9c4f76
  --- /dev/null
  +++ b/.ci/run.py
  @@ -0,0 +1 @@
  +run()
  diff --git a/README.md b/README.md
  index fd13f68..465aadb 100644
  --- a/README.md
  +++ b/README.md
  @@ -1,0 +2 @@ Fees
  +and prices
  diff --git "a/src/caf\\303\\251.c" "b/src/caf\\303\\251.c"
  new file mode 100644
  index 0000000..37b9303
  --- /dev/null
  +++ "b/src/caf\\303\\251.c"
  @@ -0,0 +1,5 @@
  +// Prices.
  +int price(void) \{
  +  return 3;
  +
  +}
  \\ No newline at end of file
  diff --git a/src/gone.c b/src/gone.c
  deleted file mode 100644
  index d481b56..0000000
  --- a/src/gone.c
  +++ /dev/null
  @@ -1 +0,0 @@
  -void gone(void);
  diff --git a/src/old name.c b/src/new name.c
  similarity index 90%
  rename from src/old name.c
  rename to src/new name.c
  index c1967b1..3954e69 100644
  --- a/src/old name.c\t
  +++ b/src/new name.c\t
  @@ -4,0 +5 @@ int a(int i) \{
  +++ i;
  diff --git a/src/tax.c b/src/tax.c
  index 5b840ba..9f12c5e 100644
  --- a/src/tax.c
  +++ b/src/tax.c
  @@ -2 +2,2 @@ int tax(int n) \{
  -  return n / 5;
  +  if (n < 0) abort(); // LCOV_EXCL_LINE
  +  return n / 4;
  diff --git a/test/t.c b/test/t.c
  index 8207547..f2d0f84 100644
  --- a/test/t.c
  +++ b/test/t.c
  @@ -1,0 +2 @@ t();
  +u();

  """

const mixed_check = """
  Coverage of the change
    Lines          Branches     File and what's untested
      1/4   25.0%       0/0  -  (total)
      0/2    0.0%       0/0  -  src/café.c:2-3
      0/1    0.0%       0/0  -  src/new name.c:5
      1/1  100.0%       0/0  -  src/tax.c

  FAIL: lines are below 50.0%

  """

test "check reads new, deleted, renamed and quoted files from standard input" with scenarios {
  in_project([], () => {
    write_file(
      "src/tax.c",
      "int tax(int n) \{\n  if (n < 0) abort(); // LCOV_EXCL_LINE\n  return n / 4;\n}\n",
    )
    write_file(
      "src/new name.c",
      "int a(int i) \{\n  i *= 2;\n  i *= 3;\n  i *= 4;\n++ i;\n  return i;\n}\n",
    )
    write_file("src/café.c", "// Prices.\nint price(void) \{\n  return 3;\n\n}")
    write_file("README.md", "Fees\nand prices\n")
    write_file("test/t.c", "t();\nu();\n")
    write_file(".ci/run.py", "run()\n")
    write_file(
      "unit.info",
      record_text("/ci/1/src/tax.c", "DA:1,1 DA:2,1 DA:3,1 BRDA:2,0,0,0 BRDA:2,0,1,1")
        + record_text("/ci/1/src/new name.c", "DA:1,0 DA:2,0 DA:3,0 DA:4,0 DA:5,0 DA:6,0"),
    )

    options = "--min-lines 50 --min-branches 100 --assume-current --exclude test"
    expect run_command("check --diff - {options} unit.info", input: mixed_diff)
      == CommandResult { exit_code: 4, stdout: mixed_check }
  })
}

test "a diff that can't be used stops the run before anything is printed" with scenarios {
  in_project(fee_project, () => {
    command = "check --min-lines 0 unit.info --diff"
    write_file("change.diff", fee_diff.replace("900", "800"))
    expect run_command("{command} change.diff")
      == refused("src/fee.c:5: this line differs in the diff, which must be of another revision")
    expect run_command("{command} -", input: fee_diff.trim_suffix(" }\n"))
      == refused("standard input:15: a hunk is cut short (in the changes to src/fee.c)")
    expect run_command("{command} e2e.info")
      == refused("e2e.info:1: this isn't what git diff writes")
    expect run_command("{command} x") == refused(`"x": no such file or folder`)
  })
}

test "a diff's paths are from the top of the source folder, whatever --map says" with scenarios {
  in_project(fee_project, () => {
    write_file("app/src/fee.c", fee_source)
    write_file("change.diff", fee_diff.replace("/src/", "/app/src/"))
    command = "check --source app --min-lines 80 unit.info {each("", "--map app=.")} --diff"
    outcome = run_command("{command} change.diff")
    expect outcome.exit_code == 2 and outcome.stdout == ""
    expect outcome.stderr.starts_with("covmerge: app/src/fee.c: the diff adds lines")
    expect run_command("{command} -", input: fee_diff).exit_code == 4
  })
}

test "a path that gains lines has to exist or be excluded, even if it isn't source" with scenarios {
  (path, exit_code) = each(
    ("out/a.c", 0),
    ("vendor/gone.c", 0),
    ("gone.md", 2),
    ("out/gone.c", 2),
    ("src/fee.c/a.c", 2),
    ("../src/fee.c", 2),
    ("/src/fee.c", 2),
    ("", 2),
  )

  in_project(fee_project, () => {
    write_file(".gitignore", "out/\n")
    write_file("out/a.c", "")
    command = "check --diff - --min-lines 100 --exclude vendor unit.info"
    outcome = run_command(command, input: fee_diff.replace("src/fee.c", path))
    expect outcome.exit_code == exit_code
    expect outcome.stderr.starts_with("covmerge: {path}: the diff adds lines") == (exit_code == 2)
  })
}

const cut_text_diff = """
  diff --git a/data.json b/data.json
  new file mode 100644
  index 0000000..73ee80f
  --- /dev/null
  +++ b/data.json
  @@ -0,0 +1 @@
  +[1, 2, 3,
  """

const cut_binary_diff = """
  diff --git a/logo.png b/logo.png
  new file mode 100644
  index 0000000000000000000000000000000000000000..03b3aa27f2f07765fa06acc5607dd6d667c07cfe
  GIT binary patch
  literal 257
  zcmWO0IROJf48XuZve!Qxzx*NODizb\{r%MbKeOF`|9-YFxT4fIT+B^V<J|!bJbwNx5
  zMa#=ixK8lBBW4k9p_+YL<vp)#X;1-jl(5MqWvqK2wV4Y`<WysE2f*F3kC>E9N-H@q

  """

test "a diff that's cut inside a line or a binary patch doesn't pass" with scenarios {
  in_project(covered_project, () => {
    write_file("data.json", "[1, 2, 3, 4, 5, 6]\n")
    write_file("logo.png", "picture")
    write_file("new.c", "untested();\n")
    diff = each(cut_text_diff, cut_binary_diff)
    outcome = run_command("check --diff - --min-lines 100 ok.info", input: diff)
    expect outcome.exit_code == 2 and outcome.stdout == "" and outcome.stderr.contains("cut short")
  })
}

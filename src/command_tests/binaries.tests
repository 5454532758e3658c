// Which binary changes `check` refuses, and which it passes over.
import server/scenarios { CommandResult, run_command, write_file }
import ../main { in_project }
import ./fixtures { covered_project, fee_check, fee_diff, fee_project, hits_on, refused }

const binary_diff = """
  diff --git a/logo.png b/logo.png
  index daa8f61..ebc43fd 100644
  Binary files a/logo.png and b/logo.png differ
  {fee_diff}diff --git a/src/old.c b/src/old.c
  deleted file mode 100644
  index 04707a4..0000000
  Binary files a/src/old.c and /dev/null differ
  diff --git a/src/tax.c b/src/tax.c
  index 4ca4c68..5b840ba 100644
  Binary files a/src/tax.c and b/src/tax.c differ

  """

test "a binary change is refused just if it's to a source file" with scenarios {
  (path, options, is_source) = each(
    ("src/tax.c", "", true),
    ("src/tax.c", "--exclude src/tax.c", false),
    ("rates.inl", "--include '*.inl'", true),
    ("rates.inl", "", false),
    (".hidden/a.c", "", false),
    ("src/gone.png", "", false),
    ("src/gone.c", "--exclude gone.c", false),
  )

  complaint = "the diff gives this source file as binary, so its lines can't be checked"
  in_project(fee_project, () => {
    for other in ["logo.png", "rates.inl", ".hidden/a.c"] { write_file(other, "picture") }
    write_file("change.diff", binary_diff.replace("src/tax.c", path))
    outcome = run_command("check --diff change.diff --min-lines 75 {options} unit.info e2e.info")
    expect outcome
      == if is_source {
        refused("{path}: {complaint} (use git diff --text)")
      } else {
        CommandResult { stdout: "{fee_check}\nPASS\n" }
      }
  })
}

const mnemonic_diff = """
  diff --git c/src/fee.js w/src/fee.js
  index 315cb1a..5e8bf01 100644
  Binary files c/src/fee.js and w/src/fee.js differ

  """

test "a source file's binary change doesn't pass because its path looks missing" with scenarios {
  in_project(covered_project, () => {
    write_file(".gitattributes", "*.js -diff\n")
    write_file("src/fee.js", "fee();\nuntested();\n")
    outcome = run_command("check --diff - --min-lines 100 ok.info", input: mnemonic_diff)
    expect outcome.exit_code == 2 and outcome.stdout == "" and outcome.stderr.contains("src/fee.js")
  })
}

const other_binaries_diff = """
  diff --git a/art/logo.png b/art/logo.png
  new file mode 100644
  index 0000000000000000000000000000000000000000..02ad88d187bd7083f43d4d24a284e00bf72c2c56
  GIT binary patch
  literal 8
  PcmZQ5$V@INElLFd3-tp1

  literal 0
  HcmV?d00001

  diff --git a/gen/table.c b/gen/table.c
  new file mode 100644
  index 0000000000000000000000000000000000000000..28a4581302586259b63cfbaef9815f0541d053cb
  GIT binary patch
  literal 6
  NcmZQ5NleN~1po#y0to;B

  literal 0
  HcmV?d00001

  diff --git a/index.js b/index.js
  new file mode 100644
  index 0000000..8b8bd96
  --- /dev/null
  +++ b/index.js
  @@ -0,0 +1 @@
  +top();
  diff --git a/z.png b/z.png
  new file mode 100644
  index 0000000000000000000000000000000000000000..8fbd3327c85fd49a826901df2efe48982dee3770
  GIT binary patch
  literal 2
  JcmZRm0ssJf0DAxc

  literal 0
  HcmV?d00001


  """

const top_check = """
  Coverage of the change
    Lines          Branches     File and what's untested
      1/1  100.0%       0/0  -  (total)
      1/1  100.0%       0/0  -  index.js

  PASS

  """

test "whole binary patches of missing pictures and of an excluded file are passed over"
    with scenarios {
  in_project([("index.js", "top();\n"), ("top.info", hits_on(["/ci/index.js"]))], () => {
    command = "check --assume-current --exclude gen --diff - --min-lines 100 top.info"
    expect run_command(command, input: other_binaries_diff) == CommandResult { stdout: top_check }
  })
}

// What git may put before a file's old and new paths, with --source app.
table Prefixes      | before: Str | after: Str {
  relative          | "a/"        | "b/"
  bare              | ""          | ""
  from_the_top      | "a/app/"    | "b/app/"
  bare_from_the_top | "app/"      | "app/"
  mnemonic          | "i/"        | "w/"
  from_above        | "a/../"     | "b/../"
}

table Binary | path: Str      | is_source: Bool {
  known      | "src/fee.js"   | true
  upper_case | "OLD.CPP"      | true
  hidden     | ".eslintrc.js" | true
  included   | "rates.inl"    | true
  excluded   | "gen/table.c"  | false
  picture    | "logo.png"     | false
}

test "a binary change passes just if it isn't to source, however git writes its path"
    with scenarios {
  (file, prefixes) = (each(Binary.all), each(Prefixes.all))
  paths = "{prefixes.before}{file.path} {prefixes.after}{file.path}"
  body = each(
    "index 315cb1a..5e8bf01 100644\nBinary files {paths.replace(" ", " and ")} differ\n",
    "new file mode 100644\nGIT binary patch\nliteral 2\nJcmZRm0ssJf0DAxc\n\nliteral 0\nHcmV?d00001\n\n",
  )

  in_project([], () => {
    for path in ["ok.c", file.path] { write_file("app/{path}", "f();\n") }
    write_file("ok.info", hits_on(["ok.c"]))
    options = "--source app --include '*.inl' --exclude gen --assume-current --min-lines 100"
    outcome = run_command("check {options} --diff - ok.info", input: "diff --git {paths}\n{body}")
    expect outcome.exit_code == if file.is_source { 2 } else { 0 }
    expect (outcome.stdout == "" and outcome.stderr.contains(file.path)) == file.is_source
  })
}

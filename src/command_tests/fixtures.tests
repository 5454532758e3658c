// The projects, headings and steps that several files in this folder share.
import codec
import sha256
import server/scenarios { CommandResult, run_command, write_file }
import ../main { Project }
import ../samples { record_text }

// Returns the line that stamps a file with these contents. It uses none of the program's code.
pub fn stamp_line(contents: Str) -> Text { "VER:sha256:{codec.hex(sha256.sha256(contents))}" }

pub fn hits_on(paths: [Str]) -> Text { paths.map(path => record_text(path, "DA:1,1")).join("") }

pub fn stamp_into(stamped: Str, arguments: Str) {
  outcome = run_command("stamp {arguments}")
  expect outcome.exit_code == 0 and outcome.stderr == ""
  write_file(stamped, outcome.stdout)
}

pub fn refused(message: Str) -> CommandResult {
  CommandResult { exit_code: 2, stderr: "covmerge: {message}\n" }
}

pub const uncertain_problem =
  "PROBLEM: left out records whose source file is uncertain (say where they belong with --map)\n"

pub const other_revision_problem = "PROBLEM: left out records from another revision of the file\n"

pub const unstamped_problem = "PROBLEM: left out records with no stamp"
  + " (stamp them in their job, or pass --assume-current)\n"

pub const unknown_version_problem = "PROBLEM: left out records with a VER line that isn't a stamp"
  + " (stamp them in their job, or pass --assume-current)\n"

pub const unknown_language_problem = "PROBLEM: left out records of files in no known language"
  + " (count them with --include, or drop them with --exclude)\n"

pub const stray_mark_problem = "PROBLEM: ignored exclusion marks that have no partner\n"

pub const elsewhere_heading =
  "Left out records of files that aren't in the source folder, or are hidden or ignored\n"

pub const undecided = "UNDECIDED: see each PROBLEM above\n"
pub const problems_complaint = "covmerge: there were problems, each marked PROBLEM\n"

pub fn with_problems(stdout: Str) -> CommandResult {
  CommandResult { exit_code: 1, stdout, stderr: problems_complaint }
}

pub const sign_source = """
  int sign(int n) \{
    if (n < 0)
      return -1;
    return 1;
  }
  int twice(int n) \{
    log(n); // LCOV_EXCL_LINE
    return 2 * n;
  }
  """

const sign_hits = "FN:1,sign FN:6,twice FNDA:1,sign DA:1,1 DA:2,1 DA:6,0 DA:7,0 DA:8,0"
const positive_hits = "{sign_hits} DA:3,0 DA:4,1 BRDA:2,0,0,0 BRDA:2,0,1,1"
const negative_hits = "{sign_hits} DA:3,1 DA:4,0 BRDA:2,0,0,1 BRDA:2,0,1,0"

// Two jobs with no stamps have each taken one branch of `sign`.
pub const sign_project: Project = [
  ("src/sign.c", sign_source),
  ("src/old/unused.c", "// Nothing loads this.\nint a;\nint b;\nint c;\n"),
  ("unit.info", "TN:unit\n{record_text("/ci/1/src/sign.c", positive_hits)}"),
  ("browser.info", record_text(`D:\a\src\sign.c`, negative_hits)),
]

pub const whole_report = """
  Coverage by folder
    Lines         Branches          Folder
      4/9  44.4%       2/2  100.0%  (total)
      4/9  44.4%       2/2  100.0%  src/
      0/3   0.0%       0/0       -  src/old/

  Coverage by function, most untested lines first (1 of 2 called)
    Lines          Branches          Called  Where           Function
      0/2    0.0%       0/0       -  no      src/sign.c:6-9  twice
      4/4  100.0%       2/2  100.0%  yes     src/sign.c:1-5  sign

  Longest untested stretches
    Lines  Where
        3  src/old/unused.c:2-4
        2  src/sign.c:6-8

  Files that no job loaded
    Lines  File
        3  src/old/unused.c

  What each suite alone reaches
    Lines  Branches  Jobs  Suite
        1         1     1  browser.info
        1         1     1  unit

  Only in browser.info
    Lines  Branches  Where
        1         1  src/sign.c:3 and branches on 2

  Only in unit
    Lines  Branches  Where
        1         1  src/sign.c:4 and branches on 2

  """

pub const fee_source = """
  int fee(int n) \{
    if (n < 0)
      return 0;
    // Large orders.
    if (n > 900)
      return 90;
    if (n == 13)
      return 2;
    return n / 10;
  }

  """

pub const fee_stamp = stamp_line(fee_source)

pub const unit_hits = "DA:1,1 DA:2,1 DA:3,0 DA:5,1 DA:6,0 DA:7,1 DA:8,0 DA:9,1"
  + " BRDA:2,0,0,0 BRDA:2,0,1,1 BRDA:5,0,0,0 BRDA:5,0,1,1 BRDA:7,0,0,0 BRDA:7,0,1,1"

pub const e2e_hits = "DA:1,1 DA:2,1 DA:3,0 DA:5,1 DA:6,1 DA:7,0 DA:8,0 DA:9,0"
  + " BRDA:2,0,0,0 BRDA:2,0,1,1 BRDA:5,0,0,1 BRDA:5,0,1,0 BRDA:7,0,0,- BRDA:7,0,1,-"

// Two stamped jobs have loaded fee.c, and none has loaded tax.c.
pub const fee_project: Project = [
  ("src/fee.c", fee_source),
  ("src/tax.c", "int tax(int n) \{\n  return n / 5;\n}\n"),
  ("unit.info", record_text("/ci/1/src/fee.c", "{fee_stamp} {unit_hits}")),
  ("e2e.info", record_text("/build/app/src/fee.c", "{fee_stamp} {e2e_hits}")),
]

pub const fee_diff = """
  diff --git a/src/fee.c b/src/fee.c
  index 575ed61..930c7dd 100644
  --- a/src/fee.c
  +++ b/src/fee.c
  @@ -1,5 +1,10 @@
   int fee(int n) \{
     if (n < 0)
       return 0;
  +  // Large orders.
  +  if (n > 900)
  +    return 90;
  +  if (n == 13)
  +    return 2;
     return n / 10;
   }

  """

pub const fee_check = """
  Coverage of the change
    Lines         Branches         File and what's untested
      3/4  75.0%       3/4  75.0%  (total)
      3/4  75.0%       3/4  75.0%  src/fee.c:8 and branches on 7

  """

// What the unit job alone covers of `fee_diff`.
pub const unit_check = """
  Coverage of the change
    Lines         Branches         File and what's untested
      2/4  50.0%       2/4  50.0%  (total)
      2/4  50.0%       2/4  50.0%  src/fee.c:6,8 and branches on 5,7

  """

// A stamped job has wholly covered ok.c.
pub const covered_project: Project = [
  ("ok.c", "ok();\n"),
  ("ok.info", "TN:\n{record_text("ok.c", "{stamp_line("ok();\n")} DA:1,1")}"),
]

# covmerge
covmerge is for a team that runs its tests in many separate jobs. Each job leaves an LCOV tracefile, which has a record of the lines and branches that it reached in each source file. covmerge merges those tracefiles, and answers three questions:

- How much of each folder and function is covered, and where are the longest untested stretches?
- Which code does each suite of tests reach that no other suite does?
- Is a change tested well enough to pass?

A line counts once, however many jobs reach it. A source file that no job loaded counts as untested. covmerge changes no file.

## Using it
The folder example/ has a small project and the tracefiles of two jobs. Run the commands below from the top of this repository, after you build the program:

    stet release -o out/covmerge

### 1. Stamp each job's tracefile
A tracefile seldom says which revision of the code it's from. So have each job run `stamp` right after its tests. That adds the SHA-256 of each source file, and replaces the job's own paths with paths from the top of the source folder.

    $ out/covmerge stamp --source example --suite unit example/unit.info > out/unit.info
    $ out/covmerge stamp --source example --suite browser example/browser.info > out/browser.info

### 2. Report on all the jobs
Gather the stamped files, and run `report` in a checkout of the revision that you care about.

    $ out/covmerge report --source example out/*.info
    Coverage by folder
      Lines         Branches          Folder
        4/8  50.0%       2/2  100.0%  (total)
        4/8  50.0%       2/2  100.0%  src/
        0/2   0.0%       0/0       -  src/old/

    Coverage by function, most untested lines first (1 of 2 called)
      Lines          Branches          Called  Where            Function
        0/2    0.0%       0/0       -  no      src/sign.c:7-10  twice
        4/4  100.0%       2/2  100.0%  yes     src/sign.c:1-5   sign

    Longest untested stretches
      Lines  Where
          2  src/old/half.c:2-3
          2  src/sign.c:7-9

    Files that no job loaded
      Lines  File
          2  src/old/half.c

    What each suite alone reaches
      Lines  Branches  Jobs  Suite
          1         1     1  browser
          1         1     1  unit

    Only in browser
      Lines  Branches  Where
          1         1  src/sign.c:3 and branches on 2

    Only in unit
      Lines  Branches  Where
          1         1  src/sign.c:4 and branches on 2

A record counts only if its stamp matches the file in that checkout. Any other record is left out, and is listed under a heading that starts with PROBLEM. If you can't stamp the tracefiles, pass `--assume-current` to vouch for them.

### 3. Pass or fail a change
`check` merges the jobs in the same way, and compares their coverage with your minimums. With `--diff`, it counts only the lines that the diff adds, and their branches. Without `--diff`, it counts the whole project.

    $ out/covmerge check --source example --diff example/change.diff --min-lines 80 out/*.info
    Coverage of the change
      Lines         Branches          File and what's untested
        2/4  50.0%       2/2  100.0%  (total)
        2/4  50.0%       2/2  100.0%  src/sign.c:7,9

    FAIL: lines are below 80.0%

The last line is `PASS` if every minimum is met, and `FAIL` if one is missed. It's `UNDECIDED` if `report` would list any problem, even in a file that the change doesn't touch.

In your own pipeline, make the diff with `git diff origin/main...HEAD`, in a checkout of the revision that the jobs tested. The diff's paths have to start from the source folder, so add `--relative=app` if you use `--source app`. Add `--text` if git takes a source file for binary. `check` refuses a diff that's damaged or doesn't fit the source, and passes over changes to files that aren't source.

## Options
| Option | Commands | What it does |
|-|-|-|
| `--source DIR` | all | Names the project's source folder. The default is the current folder. |
| `--map FROM=TO` | all | Reads a job's folder FROM as the folder TO in the source folder. See below. |
| `--suite NAME` | `stamp` | Names the job's suite. Otherwise the name comes from the tracefile's `TN:` line, or else is the tracefile's path. |
| `--suite NAME=PATTERN` | `report`, `check` | Puts the jobs whose tracefiles match in one suite, whatever they were named before. |
| `--assume-current` | `report`, `check` | Counts the records that have no stamp, unless a line number or a line's checksum shows another revision. It also leaves out unstamped records whose `VER:` lines disagree about a file. |
| `--exclude PATTERN` | `report`, `check` | Leaves out files or folders, such as the tests themselves. |
| `--include PATTERN` | `report`, `check` | Also counts files whose extension isn't that of a [known language](src/languages.stet). |
| `--top N`, `--all` | `report`, `check` | Shows N rows of each long list, or all of them. The default is 10. Totals aren't affected. |
| `--min-lines P`, `--min-branches P` | `check` | Sets a minimum from 0 to 100, with one decimal place at most. At least one is required. A minimum is met if there's nothing of its kind to count. |
| `--diff FILE` | `check` | Names the diff, or reads standard input if FILE is `-`. An empty diff passes, so use `set -o pipefail` if you pipe it from git. |

Patterns are written as in .gitignore, but without `!`.

### When you need `--map`
Each job may have had the project in a different folder, such as /ci/job-17/. covmerge works out that prefix from the job's paths, and doesn't guess if two prefixes fit equally well. Say that the project has both src/index.js and web/src/index.js, and a job names only `src/index.js`. Its record is then listed as a problem until you say where the job ran:

- `--map .=web` is for a job that ran in web/, and `--map .=.` is for one that ran at the top.
- `--map ..=web` is for a job that ran in web/test/, and names `../src/index.js`.
- `--map /app=web` is for a job that had web/ at /app.

Give the option to the job's own `stamp`, since `report` would apply it to every job. A stamped tracefile needs no `--map`.

### Excluding lines
The exclusion marks are lcov's. `LCOV_EXCL_LINE` excludes its own line, and `LCOV_EXCL_START` and `LCOV_EXCL_STOP` exclude a section. To exclude only branches, use `LCOV_EXCL_BR_LINE`, `LCOV_EXCL_BR_START` and `LCOV_EXCL_BR_STOP`. Other marks, such as `pragma: no cover`, are left to the tool that wrote the record, so they do nothing in a file that no job loaded.

## Exit codes
| Code | Meaning |
|-|-|
| 0 | The output is complete, and a `check` passed. |
| 1 | There's output, but something in it is marked PROBLEM. |
| 2 | An option or an input can't be used, and nothing was printed. |
| 3 | The output couldn't be written. |
| 4 | A `check` missed a minimum. |
| 141 | The output's reader went away, as `head` does. |

[NOTES.md](NOTES.md) has the finer rules, and [AGENTS.md](AGENTS.md) has a map of the code.

## What's proved, and what's only tested
The proofs start from the parsed records and the lines of the source files. They end at the report's numbers and `check`'s verdict. They're about calls that return, so none of them rules out a crash.

### Proved
- **Exclusion marks.** A line or its branches are excluded just when the line has its own mark or lies in a section. What's excluded never counts. A start or stop mark with no partner is listed as a problem.
- **Paths.** The longest `--map` that fits a path places it. A job's other paths are all read with one prefix. Each counts for a file only if that prefix leads there, or if it's the file's whole name. A path outside the prefix that ends like a source file's is never passed over as a library's.
- **Ties.** If a job has a record with no stamp, and two prefixes tie in the vote of its paths, none of its paths counts without `--map`. The same holds once any other tie has been found. No other prefix is guessed once `--map FROM=.` has placed one of the job's files.
- **Revisions.** A record never counts if it has another revision's stamp, or a line past the end of its file. Without `--assume-current`, it has to have its file's stamp and no other version. With it, two unstamped records that give a file different versions never both count.
- **Stamping.** `stamp` never changes a record's stamp, and never stamps a file to which the tracefile gives two versions. It writes or lists as many records as it read.
- **Merging.** Each record is merged into the one file that its path leads to, or is listed as left out, unless you excluded that file. Leaving it out is a problem if its file is or may be in the source folder. A line, branch or function is covered just when a merged record reached it. Swapping two jobs, or repeating a record, changes nothing about who reached it.
- **Files that no job loaded.** Every line that was recognized as code and isn't excluded is uncovered, and the file is listed if it has any.
- **Folders.** A folder's numbers are the sums over the files below it, and the total takes in every file. A share is shown as 100% only if it's everything, and as 0% only if it's nothing.
- **Functions.** A function's numbers are those of the lines from its first to its last. It isn't listed if its first line is excluded. Those with the most untested lines come first.
- **Stretches.** A stretch has no tested line in it, and none is cut in two. Each untested line is in one stretch, and the longest stretches come first.
- **Suites.** In each file, a suite is credited with just the lines and branches that it alone reaches.
- **Diffs.** A diff that isn't empty is refused if it lacks its final newline. A parsed diff is refused just when it adds a line to a missing file, has an added or context line that differs from the source file's, or gives as binary a source file or a missing path that's named like one. Otherwise the change is just the added lines.
- **Checking.** `check` counts the same lines and branches as `report`, or those of them that the change adds, and its total takes in every source file once. It's undecided just when there's a problem. It passes just when there's none, and the exact share meets each minimum.

### Only tested
The proved rules rely on these jobs, which are only tested:

- Reading the options, the tracefiles and the diff, and passing them to the proved code. That includes noticing other damage to a diff, finding its binary changes and missing paths, and stopping when it's refused.
- Choosing the source files, splitting them into lines, and recognizing the code, strings and marks in them.
- Tidying a path, and choosing a job's prefix, apart from counting the votes. That includes adding a package's folder, finding a tie with a package or with a hidden or ignored file, and placing a stamped tracefile. So no proof says that a record finds the right file.
- Working out hashes and checksums, and stamping every record that should be with its file's own hash.
- Choosing a record's suite, and noticing a job that's empty or names no source file.
- Gathering the functions, and choosing each one's name and last line.
- Choosing which folders get a row, adding up a suite's files, and ranking the suites.
- The printed text, the order of tied rows, and the exit code. That includes saying which minimum was missed, and listing what's untested in each checked file.

The tests compare whole reports and checks with a [plain model of the spec](src/model.tests), on generated projects, jobs and diffs. Other tests generate paths, comments, strings and functions whose right answers are known, and cut diffs at every byte. Scripts run the built program on real output from Node and git, on the examples above, and on 48 jobs over 200,000 lines.

By hand, 48 jobs over a million lines (590 MB of tracefiles) took 6 to 8 seconds and 280 MB of memory. Checking a diff that adds all those lines took about as long, and 340 MB. Mixing jobs that have another tool's versions with jobs that don't took 400 MB.

## Limits
### Paths
- If a job has more files from one library that are named like the project's than files of its own, the library's folder is taken for its prefix. Its own files outside that folder are then listed as a problem. `--map FROM=.` prevents that.
- A job that had a package at an absolute path, such as web/ at /app, needs `--map /app=web`. Without it, a path that has a namesake at the top of the source folder is counted for that file.
- A job that ran in web/ and names only `dist/index.js`, an ignored file there, is taken for the top's index.js unless `--map .=web` is given.
- A hidden or ignored file ties with its namesake only if it's in the source folder. So stamp in the job, while dist/ is still there. A package in a hidden or ignored folder is never read for a job's `..`.
- In a tracefile with absolute paths, a relative one is read from the top, even if it also fits a package. Packages' tracefiles that are joined by `cat` are read with one prefix.
- A record that names a link doesn't count for the link's target.

### Counting
- Two suites that reach the same code each show 0 alone, though dropping both loses that code. That includes one unnamed tracefile that's given by both a relative and an absolute path.
- If a coverage tool lists comments and blank lines, they count, and they can lift a change over its minimum.
- Branches are matched by their line and the numbers that the coverage tool gave them. Node's built-in reporter numbers them differently from run to run, so its merged branch counts are unreliable, though its lines are fine.
- A file of an unknown extension that no job has a record of isn't counted or mentioned, unless `--include` names it.
- A record with no `DA:` lines makes its file count as loaded, with no lines.
- Only long strings in backticks or triple quotes are followed, and not heredocs or C++'s raw strings. In a file that no job loaded, a line of another kind of string doesn't count if it looks like a comment. Nor does code between such a string's `/*` and a later `*/`. A pair of stray quotes, as in JSX text, can do the same to a string between them.
- A line that starts with `#{` in Crystal, `#[` in Nim or `--[=[` in Lua is taken for a comment. PHP's `#` comments count as code.
- Comments and exclusion marks aren't recognized in UTF-16. A file with bare CR line endings is one line, so it doesn't count if it starts with a line comment.
- If no record says where a function ends, covmerge guesses, and doesn't mark the guess. It can be wrong for a Python function with a string at the left margin, or for a C++ constructor's initializers.
- A tracefile that was cut short between two records looks whole.
- `stamp` trusts that the source folder is still as the tests saw it. So jobs that are stamped afterward in one checkout are combined, even if their `VER:` lines differed. `--assume-current` trusts you.

### Checking
- A diff looks whole if it was cut at the end of a line between two hunks or files. It also does if it was cut there in the header of a file that was renamed, copied or deleted, or had its mode changed.
- If a diff's paths don't start from the source folder, its files look missing. That happens when it lacks `--relative`, or when git's `diff.mnemonicPrefix` is set. It goes unnoticed for a path that then matches `--exclude` or names another file.
- Such a path also goes unnoticed if it's binary, and is source only by an `--include` pattern that it no longer matches. For example, w/src/a.inl doesn't match `--include 'src/*.inl'`.
- With git's `--no-prefix`, a real folder b/ is taken for the prefix in a text change.
- `check` doesn't mention new code in files that aren't source. Nor does it count code that arrives with no added line, as by a rename, a copy or the removal of `/*` and `*/`.
- `--min-branches` alone passes code that no job loaded, since its branches are unknown. It can also fail on branches that jobs number differently.
- Options that conflict aren't refused. The last `--diff` applies, and so does the first `--map` of a folder.

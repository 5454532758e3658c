# covmerge
Merges the line and branch coverage of many test jobs. It reports coverage by folder and function, ranks the longest untested stretches, and shows what each suite alone reaches. It can also pass or fail a change by its coverage. It reads LCOV tracefiles, and changes no file.

Build it, and try it on the example:

    stet release -o out/covmerge
    out/covmerge report --source example --assume-current example/*.info

which prints

    Coverage by folder
      Lines         Branches          Folder
        4/8  50.0%       2/2  100.0%  (total)
        4/8  50.0%       2/2  100.0%  src/
        0/2   0.0%       0/0       -  src/old/

    Coverage by function, most untested lines first (1 of 2 called)
      Lines          Branches          Called  Where            Function
        0/2    0.0%       0/0       -  no      src/sign.c:7-10  twice
        4/4  100.0%       2/2  100.0%  yes     src/sign.c:1-5   sign

    Longest untested stretches
      Lines  Where
          2  src/old/half.c:2-3
          2  src/sign.c:7-9

    Files that no job loaded
      Lines  File
          2  src/old/half.c

    What each suite alone reaches
      Lines  Branches  Jobs  Suite
          1         1     1  browser
          1         1     1  unit

    Only in browser
      Lines  Branches  Where
          1         1  src/sign.c:3 and branches on 2

    Only in unit
      Lines  Branches  Where
          1         1  src/sign.c:4 and branches on 2

## In a pipeline
A tracefile seldom says which revision of the code it's from. So have each job **stamp** its tracefile, right after its tests. That adds the SHA-256 of each source file:

    out/covmerge stamp --source example --suite unit example/unit.info > out/unit-1.info

Then gather the stamped files, and report in a checkout of the revision that you care about:

    out/covmerge report --source example out/*.info

A record is counted only if its stamp matches the file in that checkout. Any other is left out and listed. With `--assume-current` you vouch for the records that have no stamp, and those are then left out only if a line number or a line's checksum shows another revision.

That takes in records with another tool's `VER:` line, such as the file's last commit. But if those lines give one file different versions, they can't all be current. The records that have only such a line are then listed as from another revision, until you drop the stale tracefile or stamp each in its job.

Each job's prefix is worked out from its paths: it's the one that turns the most of them into files of the source folder. No prefix wins a tie. So if the project has src/index.js and web/src/index.js, and a job names only `src/index.js`, both `stamp` and `report` leave its records out as a problem until `--map` says where it ran. Give that to the job's own `stamp`, since `report` applies it to every job. A stamped tracefile needs no `--map`.

A prefix that starts with `..` also ties with any package that fits as many of the paths, so a job that ran in web/test/ and names `../src/index.js` needs `--map ..=web`. And any prefix ties with a shorter one, or none, that leads to as many files when hidden and ignored ones are counted. So a record of an ignored dist/index.js isn't taken for the top's index.js.

| Option | |
|-|-|
| `--source DIR` | The project's source folder. By default, the current one. |
| `--map FROM=TO` | Reads the jobs' folder FROM as the folder TO in the source folder. For example, `--map /app=web`, or `--map .=web` for relative paths. `--map .=.` is for a job that ran at the top. It's needed only where a job's paths don't show its prefix. Mapped paths count toward the job's one prefix, so a second folder may need a second `--map`. |
| `--suite NAME=PATTERN` | Puts the jobs whose tracefiles match in one suite. Otherwise a job's suite is the name from `stamp --suite NAME` or its `TN:` line, or else its tracefile's path. |
| `--exclude PATTERN` | Leaves out files or folders, such as the tests themselves. Patterns are written as in .gitignore, but without `!`. |
| `--include PATTERN` | Also counts files whose extension isn't that of a [known language](src/languages.stet). An extension is known in any case, as in OLD.CPP, but patterns and paths are exact. |
| `--top N`, `--all` | Shows N rows of each long list (10 by default), or all of them. |

The exclusion marks are lcov's: `LCOV_EXCL_LINE`, and `LCOV_EXCL_START` to `LCOV_EXCL_STOP`. For branches alone they're `LCOV_EXCL_BR_LINE`, `LCOV_EXCL_BR_START` and `LCOV_EXCL_BR_STOP`. Other marks, such as `pragma: no cover` and `istanbul ignore`, are left to the tool that wrote the record, so they do nothing in a file that no job loaded.

| Exit code | |
|-|-|
| 0 | The output is complete, and a `check` passed. |
| 1 | There's output, but also something marked PROBLEM, such as a record from another revision, or of a file in no known language that neither `--include` nor `--exclude` names. |
| 2 | An option or an input can't be used, and nothing was printed. |
| 3 | The output couldn't be written. |
| 4 | A `check` missed a minimum. |
| 141 | The output's reader went away, as `head` does. |

In a file that no job loaded, every line counts unless it has only comments and brackets. Nothing in triple quotes is a comment, nor in backticks in a language with `//` comments. If it's in doubt where such a string ends, the comments below the file's first one count too.

Branches are matched by their line and the numbers that the coverage tool gave them. Node's built-in reporter numbers them differently from run to run, so its merged branch counts are unreliable, though its lines are fine. [NOTES.md](NOTES.md) has the finer rules.

## Passing or failing a change
    covmerge check [--diff FILE] [--min-lines P] [--min-branches P] TRACEFILES...

`check` takes `report`'s options too, and merges in the same way. With `--diff`, it counts just the lines that the diff adds, and their branches, wherever `report` would count them. So new code in a file that no job loaded is untested. Without `--diff`, it counts the whole project. Make it a pipeline's last step, in a checkout of the revision that the jobs tested:

    git diff origin/main...HEAD > out/change.diff &&
      out/covmerge check --diff out/change.diff --min-lines 80 --min-branches 62.5 out/*.info

That prints something like this, and here exits with 4:

    Coverage of the change
      Lines         Branches         File and what's untested
        3/4  75.0%       3/4  75.0%  (total)
        3/4  75.0%       3/4  75.0%  src/fee.c:8 and branches on 7

    FAIL: lines are below 80.0%

At least one minimum is required. Each is from 0 to 100, with one decimal place at most. It's met if the total's exact share is at least that, or if there's nothing of its kind to count, and the last line is `PASS` if each is met. But if `report` would list any PROBLEM, so does `check`, and it ends with `UNDECIDED` and exit code 1. `--top` and `--all` never affect the total.

The diff's paths have to start from the source folder. If that's below the repository's top, use `git diff --relative` in it, or `git diff --relative=app` for `--source app`. `--map` doesn't apply to them, and changes to files that aren't source are passed over. `check` prints nothing and exits with 2 if the diff is damaged or cut short, if it adds lines to a path that doesn't exist and isn't excluded, or if an added or context line differs from the source file's.

It does the same if the diff adds or changes a source file as binary, as git does for one that's in UTF-16 or marked `-diff` in .gitattributes. Use `git diff --text` for those. That goes for a missing path too, if it has a known extension or matches `--include`. A binary change to a file that's deleted, excluded or not source is passed over.

`--diff -` reads standard input. An empty diff passes, so use `set -o pipefail` with it, or a `git diff` that fails will go unnoticed.

## What's proved, and what's only tested
The proofs run from the parsed records and the lines of the source files to the report's numbers and `check`'s verdict. They're about calls that return, so none rules out a crash. These jobs are only tested, and every rule below relies on them:

- Reading the tracefiles and the options, such as `--assume-current` and the minimums, and passing them to the proved code.
- Choosing the source files, by .gitignore, `--include` and `--exclude`.
- Splitting a source file into lines, and recognizing the code, the strings and the marks on them.
- The printed text, the order of tied rows, and the exit code.

Each point says what's proved, and then what else is only tested.

- **Exclusion marks.** A line or its branches are excluded just when it has its own mark, or lies in a section. A section runs from a start mark to the next stop mark, short of any code on that mark's line. A start or stop mark with no partner is listed as a problem. An excluded line or branch never counts, and a function whose first line is excluded isn't listed.
- **Paths.** The longest `--map` that fits a path places it. A job's other paths are all read with one prefix, and each counts for a file only if that prefix leads there, or if it's the file's whole name. A path outside the prefix that ends like a source file's is never passed over as a library's. Once `--map FROM=.` has placed one of the job's files, no other prefix is guessed. If the vote between prefixes is tied, and any of the job's records has no stamp, none of its paths counts without `--map`. Nor does any once its prefix is found to tie with a package read for its `..`s, or on account of a hidden or ignored file, but finding those ties is only tested. Choosing the prefix is only tested, apart from counting the votes for each, so no proof says that a record finds the right file. Tidying a path, adding a package's folder, and placing a stamped tracefile with no `--map` are only tested too.
- **Revisions.** A record never counts if it has a stamp other than its file's, or a line past the file's end. Without `--assume-current`, it has to have the file's stamp and no other version. With it, two unstamped records that give a file different versions never both count. Working out the hash, and checking a line's checksum, are only tested.
- **Stamping.** `stamp` never changes a record's stamp, or stamps a file to which the tracefile gives two versions. It writes or lists as many records as it read. That it stamps every record that it should, and with the file's own hash, is only tested.
- **Merging.** Each record is merged into the file that its path leads to and no other, or else it's listed as left out, unless you excluded that file. Leaving a record out is a problem if its file is uncertain, or is in the source folder, whatever the extension. A line, branch or function is covered just when some merged record reached it. It belongs to one suite just when that suite reached it and no other did. Swapping two jobs, or repeating a record, changes nothing about who reached it. Choosing a record's suite, and noticing a job that's empty or names no source file, are only tested.
- **Files that no job loaded.** Every source file stays in the merge. If no job loaded it, each line that was recognized as code and isn't excluded is uncovered, and the file is listed if it has any.
- **Folders.** A folder's lines and branches are the sums over just the files below it, and the total takes in every file. A share is rounded to 100% only if it's everything, or to 0% only if it's nothing. Which folders get a row, besides the total, is only tested.
- **Functions.** A function's numbers are those of the lines from its first to its last, and those with the most untested lines come first. Gathering the functions from the records, and choosing each one's name and last line, are only tested.
- **Stretches.** A stretch has no tested line in it, none is cut in two, and together a file's stretches have each of its untested lines once. The report has all of them, with the longest first.
- **Suites.** In each file, a suite is credited with just the lines and branches that it alone reaches. Adding up the files, and ranking the suites, are only tested.
- **Diffs.** A diff that isn't empty and lacks its final newline is refused. A parsed diff is refused just when it gives a source file as binary, or a missing path that's named as one, adds a line to a missing file, or has an added or context line that differs from the source file's. Otherwise the change is just the added lines. Parsing the diff, which includes noticing other damage, such as a binary patch that's cut short, and finding a binary change and its path, is only tested. So are finding which paths are missing and which of those are named as source, and stopping the command for a diff that's refused.
- **Checking.** `check` counts just the lines and branches that `report` does, or those of them that the change adds, and agrees with it on which are covered. Its total takes in every source file once. It's undecided just when there's a problem. It passes just when there's none, and the total's exact share meets each minimum. Saying which minimum was missed, and listing the files and what's untested in them, are only tested.

The tests compare whole reports with a [plain model of the spec](src/model.tests), on generated projects that have sections, stray marks, `--exclude`, and records with every kind of version and checksum. They do that through the command as well, with jobs that `stamp` different revisions. Shuffling the jobs must change no byte of the report. `check` is compared with the model too, on generated diffs, with the jobs in both orders. Other generated jobs have packages, lookalikes, `../` paths, hidden and ignored namesakes and `--map`, and no path may count for a file that it isn't, short of the cases below. In projects full of namesakes, the vote is compared with trying every prefix. Generated files with known and unknown extensions check the total and the exit code. Generated source files have functions whose ends are known, and comments and strings. Diffs are cut at every byte. Scripts run the built program on Node's and git's real output, and on 48 jobs over 200,000 lines. By hand, 48 jobs over a million lines (590 MB of tracefiles) took 6 to 8 seconds and 280 MB. Checking a diff that adds all those lines took about as long, and 340 MB. Mixing jobs that have another tool's versions with jobs that don't took 400 MB.

## Limits
Paths
- With no `--map FROM=.`, a job that has more of one library's lookalikes than of its own files takes the library's folder for its prefix. Its own files outside that folder, if it has any, are then listed as a problem.
- A job that had a package at an absolute path, such as web/ at /app, needs `--map /app=web`. Without it, a path that has a namesake at the top of the source folder is counted for that file.
- A hidden or ignored file ties with its namesake only if it's in the source folder. So stamp in the job, while dist/ is still there. A package in a hidden or ignored folder is never read for a job's `..`.
- In a tracefile with absolute paths, a relative one is read from the top, even if it also fits a package. Packages' tracefiles that are joined by `cat` are read with one prefix.
- A record that names a link doesn't count for the link's target.

Counting
- A file of an unknown extension that no job has a record of isn't in the totals, and isn't mentioned, unless `--include` names it.
- A record with no `DA:` lines makes its file count as loaded, with no lines.
- Other kinds of string aren't followed, such as heredocs and C++'s raw strings. In a file that no job loaded, a line of one that looks like a comment doesn't count, nor does code between its `/*` and a later `*/`. A pair of stray quotes, as in JSX text, can do the same to a string between them.
- A line that starts with `#{` in Crystal, `#[` in Nim or `--[=[` in Lua is taken for a comment. PHP's `#` comments count as code.
- Comments and exclusion marks aren't recognized in UTF-16. A file with bare CR line endings is one line, so it doesn't count if it starts with a line comment.
- Where a record doesn't say where a function ends, the guess can be wrong, as for a Python function with a string at the left margin, or a C++ constructor's initializers. It isn't marked as a guess.
- A tracefile that was cut short between two records looks whole.
- `stamp` trusts that the source folder is still as the tests saw it, so jobs that are stamped afterward in one checkout are combined even if their `VER:` lines differed. `--assume-current` trusts you.

Checking
- A diff looks whole if it was cut at the end of a line between two hunks or files, or in the header of a file that was renamed, copied or deleted, or had its mode changed.
- If a diff's paths don't start from the source folder, as when it lacks `--relative` or git's `diff.mnemonicPrefix` is set, its files look missing. That goes unnoticed for a path that then matches `--exclude`, or names another file, or is binary and no longer matches `--include`. With `--no-prefix`, a real folder b/ is taken for the prefix in a text change.
- `check` doesn't mention new code in files that aren't source. Nor does it count code that arrives with no added line, as by a rename, a copy or the removal of `/*` and `*/`.
- `--min-branches` alone passes code that no job loaded, since its branches are unknown. It can also fail on branches that jobs number differently.
- Options that conflict aren't refused: the last `--diff` applies, and the first `--map` of a folder.

[REVIEWS.md](REVIEWS.md) has examples of most of these.

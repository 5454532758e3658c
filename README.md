# covmerge
Merges the line and branch coverage of many test jobs. It reports coverage by folder and function, ranks the longest untested stretches, and shows what each suite alone reaches. It reads LCOV tracefiles, and changes no file.

Build it, and try it on the example:

    stet release -o out/covmerge
    out/covmerge report --source example --assume-current example/*.info

which prints

    Coverage by folder
      Lines         Branches          Folder
        4/8  50.0%       2/2  100.0%  (total)
        4/8  50.0%       2/2  100.0%  src/
        0/2   0.0%       0/0       -  src/old/

    Coverage by function, most untested lines first (1 of 2 called)
      Lines          Branches          Called  Where            Function
        0/2    0.0%       0/0       -  no      src/sign.c:7-10  twice
        4/4  100.0%       2/2  100.0%  yes     src/sign.c:1-5   sign

    Longest untested stretches
      Lines  Where
          2  src/old/half.c:2-3
          2  src/sign.c:7-9

    Files that no job loaded
      Lines  File
          2  src/old/half.c

    What each suite alone reaches
      Lines  Branches  Jobs  Suite
          1         1     1  browser
          1         1     1  unit

    Only in browser
      Lines  Branches  Where
          1         1  src/sign.c:3 and branches on 2

    Only in unit
      Lines  Branches  Where
          1         1  src/sign.c:4 and branches on 2

## In a pipeline
A tracefile seldom says which revision of the code it's from. So have each job **stamp** its tracefile, right after its tests. That adds the SHA-256 of each source file:

    out/covmerge stamp --source example --suite unit example/unit.info > out/unit-1.info

Then gather the stamped files, and report in a checkout of the revision that you care about:

    out/covmerge report --source example out/*.info

A record is counted only if its stamp matches the file in that checkout. Any other is left out and listed. With `--assume-current` you vouch for the records that have no stamp, and those are then left out only if a line number or a line's checksum shows another revision.

| Option | |
|-|-|
| `--source DIR` | The project's source folder. By default, the current one. |
| `--map FROM=TO` | Reads the jobs' folder FROM as the folder TO in the source folder. It's rarely needed, since each job's prefix is worked out from its paths. For example, `--map /app=web`, or `--map .=web` for relative paths. |
| `--suite NAME=PATTERN` | Puts the jobs whose tracefiles match in one suite. Otherwise a job's suite is the name from `stamp --suite NAME` or its `TN:` line, or else its tracefile's path. |
| `--exclude PATTERN` | Leaves out files or folders, such as the tests themselves. Patterns are written as in .gitignore. |
| `--include PATTERN` | Also counts files whose extension isn't that of a [known language](src/languages.stet). |
| `--top N`, `--all` | Shows N rows of each long list (10 by default), or all of them. |

The exclusion marks are lcov's: `LCOV_EXCL_LINE`, and `LCOV_EXCL_START` to `LCOV_EXCL_STOP`. For branches alone they're `LCOV_EXCL_BR_LINE`, `LCOV_EXCL_BR_START` and `LCOV_EXCL_BR_STOP`.

| Exit code | |
|-|-|
| 0 | The output is complete. |
| 1 | There's output, but also something marked PROBLEM, such as a record from another revision. |
| 2 | An option or an input can't be used, and nothing was printed. |
| 3 | The output couldn't be written. |

Branches are matched by their line and the numbers that the coverage tool gave them. Node's built-in reporter numbers them differently from run to run, so its merged branch counts are unreliable, though its lines are fine. [NOTES.md](NOTES.md) has the finer rules.

## What's proved, and what's only tested
These are proved, for the merging of one source file's records:
- A line, branch or function is covered just when some merged record reached it. Swapping two records, or repeating one, changes nothing about who reached it.
- It belongs to one suite just when that suite reached it and no other did.
- A record changes nothing if it has a version other than the file's, or has none and you didn't vouch for it. Two records with different versions are never both merged. Working out the hash, and the check of line numbers and checksums, are only tested.
- In a file that no job loaded, every line of code that isn't excluded is uncovered. An excluded line never counts. Finding the code and the marks, and excluding branches and functions, are only tested.
- A stretch has no tested line in it, none is cut in two, and together they have each untested line once.
- A file's covered and total lines are counted correctly, and a share is rounded to 100% only if it's everything, or to 0% only if it's nothing.

The rest is only tested: reading tracefiles, matching paths, stamping, the sums by folder, function and suite, the rankings and the printed text. Generated projects are compared with a plain model of the spec, and shuffling their jobs must change no byte of the report. Scripts run the built program on Node's real output, and on 48 jobs over 200,000 lines. By hand, 48 jobs over a million lines (590 MB of tracefiles) took 5 seconds and 280 MB.

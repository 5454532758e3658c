# Reviews
Bugs 1, 2, 3, 6, 7 and 8 below have been fixed, and a binary change to a missing source path is now refused. A hidden file outside hidden folders is source. The owner has kept the rest as it is, and README.md lists it under Limits.

## 2027-01-06, at f126e61
I ran the built program on Node's and git's real output, odd file names, links, pipes, a full disk, cut diffs, and each gap that README.md and NOTES.md name. It chose the same files as git for 700 random trees with .gitignore files. None of 6,000 damaged tracefiles and diffs crashed it. A project of 20,000 files took under 3 seconds, even with 500 jobs or 300 `--exclude` patterns.

### Bugs, worst first
Below, `ok.info` is a stamped tracefile that wholly covers some other file.

**1. A job with `../` paths has its coverage credited to another file, and `stamp` certifies that.**
- Input: the project has src/index.js, and web/src/ has index.js, a.js and b.js. A job runs in web/test/ (or web/build/), and its tracefile names `../src/index.js`, `../src/a.js` and `../src/b.js`. Node writes that, given `--test-coverage-exclude='*.test.js'`. Stamp it at the top, and run `report`, or `check --min-lines 100` on a change to src/index.js.
- Right: the records count for web/src/, or are left out as a problem. No job loaded src/index.js (rules 1 and 4), and README.md says that the prefix that places the most paths wins. web/ places all three, as `--map ..=web` shows, and the top places one. NOTES.md does say that such a path "has no say in which package", but not that it then counts for a namesake.
- Seen: `stamp` writes the record as src/index.js, lists the other two as not in the source folder, and exits with 0. `report` has src/index.js at 100% and web/ at 0%, and `check` prints PASS. Both exit with 0.

**2. A string can hide untested code from `check`.**
- Input: no job loads this file. Change `n * 2` to `n * 3`, and run `git diff | covmerge check --diff - --min-lines 100 ok.info`.

      const headers = `
      /*
        X-Frame-Options: DENY
      `;
      function charge(n) {
        return n * 2;
      }
      const sources = "**/x.js";

- Right: 0/1 and FAIL. The file has no comment, so its code is all uncovered (rule 4).
- Seen: 0/0, PASS and exit code 0. Only lines 1 and 8 of the file ever count.

**3. A diff that's cut short inside a binary patch passes.**
- Input: a commit adds logo.png (20 KB) and an untested new.c. Run `git diff --binary HEAD~ | head -c 8192 | covmerge check --diff - --min-lines 100 ok.info`.
- Right: exit code 2, as README.md promises for a damaged diff. This one ends in the middle of a line of the patch, which isn't among the cuts that it says can't be noticed. The whole diff gives FAIL.
- Seen: 0/0, PASS and exit code 0.

**4. Exclusion marks and comments are ignored in a UTF-16 source file.**
- Input: `printf 'int f(int n) {\n  abort(); // LCOV_EXCL_LINE\n}\n' | iconv -t UTF-16 > w.c`, and a record of it with `DA:1,1` and `DA:2,0`. Run `check --assume-current --min-lines 100`.
- Right: 1/1 and PASS, as in UTF-8 (rule 5). README.md says that such files can be checked, with `git diff --text`.
- Seen: 1/2 and FAIL. And a five-line UTF-16 file that no job loaded, with just a comment, a blank line and an excluded section, has six untested lines, `w.c:1-6`.

**5. A file with bare CR line endings vanishes if it starts with a comment.**
- Input: `printf '# fees\rdef fee(n):\r    return n * 2\rprint(fee(2))\r' > fee.py`, which Python runs and no job loads. Run `check --min-lines 100 ok.info`, with or without the diff that adds it.
- Right: FAIL, since the file is wholly uncovered (rule 4), or else a refusal.
- Seen: PASS and exit code 0, with no mention of fee.py.

### For the owner to decide
README.md or NOTES.md gives each of these, and I saw each happen.
- **Should a binary change to a missing file be refused if it has a source file's extension?** With `diff.mnemonicPrefix` set, or `--source app` and no `--relative`, a diff whose only change is to a `-diff` source file passes. That's hard to square with rule 14.
- **Should a relative path be read from the top when it also fits a package?** A job in web/ that names `main.py`, `/ci/shared/a.py` and `/ci/shared/b.py` has web/main.py's record stamped as the top's main.py, with no warning.
- **Should `cat`-ing packages' tracefiles be caught?** If a's names `src/index.js` and `src/x.js`, and b's names `src/index.js`, b's hits count for a/src/index.js, with no warning.
- **Should `check` judge branches that jobs number differently?** You kept matching by number before `check` existed. One Node job alone has 5/5 branches and passes. Adding a second job of the same code makes that 6/7, and fails.
- **Should `check` mention the code that it passes over?** It says PASS for new lines in a committed src/build/b.c that .gitignore matches, for a new t.tpp, and for an untested file that's moved out of an excluded folder.
- **Should a record that names a link count for the link's target?** With include/h.h linked to src/h.h, the record is listed as not in the source folder, which isn't a problem, and src/h.h counts as untested.
- **Is a hidden file source?** `check` fails on a new .eslintrc.js, though NOTES.md says under Checking that changes to a hidden file are passed over. Elsewhere it speaks only of hidden folders.

These limits, which you've already kept, still give a wrong answer with exit code 0: a package at `/app`, a library's lookalikes, and stamping two revisions afterward. So do a diff that's cut between files, and the guessed end of a Python function.

## 2027-01-06, at 556a50f
The code is as it was for the review above, so its findings stand, and this one looked elsewhere. Three jobs of real C++ (gcov's data, which I turned into LCOV) gave the covered lines, branches, calls and suites' shares that I counted independently, in every order. So did the added lines of 3,750 real diffs, with renames, copies, rewrites, odd names and 15 sets of git's options. Dangling links, and a .gitignore with CR LF and a byte-order mark, were fine. Nothing took over 5 seconds: not 1,500 packages of namesakes, 20,000 suites, 100,000 functions in a file, or 10 million checksums. I didn't try the real output of lcov, llvm-cov or coverage.py.

### Bugs, worst first
`ok.info` is as above.

**6. The coverage of a hidden or ignored file is credited to a namesake, and `stamp` certifies that.**
- Input: the project has .github/bot/index.js, and a change adds an untested index.js at the top. The bot's job runs at the top, and writes `SF:.github/bot/index.js`, `DA:1,1` and `end_of_record`. Stamp that, and run `check --diff - --min-lines 100` on the change. The same happens with a dist/index.js that .gitignore ignores.
- Right: the record is listed as hidden or ignored, or as uncertain, and `check` doesn't pass. No job loaded index.js (rules 1 and 4). This is near README.md's limit on a library's lookalikes, but here the path is exactly that of a file in the checkout. If dist/ isn't ignored, the same record is a problem.
- Seen: `stamp` writes it as `SF:index.js`, with no warning. `check` prints 1/1 and PASS. Both exit with 0.

**7. Code on a line that only starts like a line comment is hidden from `check`.**
- Input: no job loads page.py. Change `n * 2` to `1 / 0`, so that `page` raises an error, and run `git diff | covmerge check --diff - --min-lines 100 ok.info`.

      def page(n):
          return f"""
      # Total: {n * 2}
      """

- Right: 0/1 and FAIL. The line is no comment, so it's uncovered (rule 4). Unlike bug 2, this needs no `/*`.
- Seen: 0/0, PASS and exit code 0. A line `#{charge(n)}` in a Ruby heredoc doesn't count either. Nor does `--[[ old ]] charge(1)` in Lua or `#= x =# charge(1)` in Julia, though NOTES.md says that such comments count as code.

**8. A text diff that's cut inside a hunk's last line passes, if that file isn't source.**
- Input: a commit adds data.json (one line, of 23 KB) and an untested new.c. Run `git diff HEAD~ | head -c 8192 | covmerge check --diff - --min-lines 100 ok.info`.
- Right: exit code 2, for a damaged diff. It ends in the middle of a line, which git never does, and not between two hunks or files. The whole diff gives FAIL. Unlike bug 3, this needs no `--binary`.
- Seen: 0/0, PASS and exit code 0.

**9. PHP's `#` comments count as untested code.**
- Input: add the line `# A note.` to a .php file that no job loads, and check that diff with `--min-lines 100`.
- Right: 0/0 and PASS, as for `// A note.`. PHP is a known language, and NOTES.md says that a line with only comments doesn't count.
- Seen: 0/1, FAIL and exit code 4.

### For the owner to decide
I saw each of these. The documents allow them, or don't say.
- **Does a record with no `DA:` lines mean that a job loaded the file?** Today it does, so a file of untested code drops out of the totals and of every list, and `check` passes a change that adds it. That matters for any tool that writes an empty record for each file that no test loaded.
- **Should a guessed end of a function be marked as a guess?** It differed from gcov's for 241 of 809 functions in GCC's C++ headers, when the records gave only first lines. A constructor whose `: b(n)` lines up with its name is cut to its first line, and shown as 1/1 and 100% with an untested line in its body. README.md's only example is an odd Python function.
- **Should a diff's missing path be refused even if `--exclude` matches it?** With `--source tools/lint --exclude tools` and no `--relative`, every path looks excluded, and a new untested file passes. README.md's limits suggest that such a diff is refused once it adds a line. Likewise, with `--no-prefix`, a new b/ok.c that's a copy of ok.c passes on ok.c's coverage.
- **Should options that conflict be refused?** Given `--diff` twice, `check` judges only the last. Given `--map /app=web --map /app=api`, `report` credits both jobs to web/. Neither warns.
- **Should `--min-branches` alone pass code that no job loaded?** A new file with an `if` has 0/3 lines and 0/0 branches, and passes `--min-branches 100`.
- **Should `check` count code that arrives with no added line?** It passes an untested function that's brought back by deleting its `/*` and `*/` lines, n.txt renamed to n.c, and an untested copy of a file under `git diff -C -C`.

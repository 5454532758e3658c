# Reviews

## 2027-01-06, at f126e61
I ran the built program on Node's and git's real output, odd file names, links, pipes, a full disk, cut diffs, and each gap that README.md and NOTES.md name. It chose the same files as git for 700 random trees with .gitignore files. None of 6,000 damaged tracefiles and diffs crashed it. A project of 20,000 files took under 3 seconds, even with 500 jobs or 300 `--exclude` patterns.

### Bugs, worst first
Below, `ok.info` is a stamped tracefile that wholly covers some other file.

**1. A job with `../` paths has its coverage credited to another file, and `stamp` certifies that.**
- Input: the project has src/index.js, and web/src/ has index.js, a.js and b.js. A job runs in web/test/ (or web/build/), and its tracefile names `../src/index.js`, `../src/a.js` and `../src/b.js`. Node writes that, given `--test-coverage-exclude='*.test.js'`. Stamp it at the top, and run `report`, or `check --min-lines 100` on a change to src/index.js.
- Right: the records count for web/src/, or are left out as a problem. No job loaded src/index.js (rules 1 and 4), and README.md says that the prefix that places the most paths wins. web/ places all three, as `--map ..=web` shows, and the top places one. NOTES.md does say that such a path "has no say in which package", but not that it then counts for a namesake.
- Seen: `stamp` writes the record as src/index.js, lists the other two as not in the source folder, and exits with 0. `report` has src/index.js at 100% and web/ at 0%, and `check` prints PASS. Both exit with 0.

**2. A string can hide untested code from `check`.**
- Input: no job loads this file. Change `n * 2` to `n * 3`, and run `git diff | covmerge check --diff - --min-lines 100 ok.info`.

      const headers = `
      /*
        X-Frame-Options: DENY
      `;
      function charge(n) {
        return n * 2;
      }
      const sources = "**/x.js";

- Right: 0/1 and FAIL. The file has no comment, so its code is all uncovered (rule 4).
- Seen: 0/0, PASS and exit code 0. Only lines 1 and 8 of the file ever count.

**3. A diff that's cut short inside a binary patch passes.**
- Input: a commit adds logo.png (20 KB) and an untested new.c. Run `git diff --binary HEAD~ | head -c 8192 | covmerge check --diff - --min-lines 100 ok.info`.
- Right: exit code 2, as README.md promises for a damaged diff. This one ends in the middle of a line of the patch, which isn't among the cuts that it says can't be noticed. The whole diff gives FAIL.
- Seen: 0/0, PASS and exit code 0.

**4. Exclusion marks and comments are ignored in a UTF-16 source file.**
- Input: `printf 'int f(int n) {\n  abort(); // LCOV_EXCL_LINE\n}\n' | iconv -t UTF-16 > w.c`, and a record of it with `DA:1,1` and `DA:2,0`. Run `check --assume-current --min-lines 100`.
- Right: 1/1 and PASS, as in UTF-8 (rule 5). README.md says that such files can be checked, with `git diff --text`.
- Seen: 1/2 and FAIL. And a five-line UTF-16 file that no job loaded, with just a comment, a blank line and an excluded section, has six untested lines, `w.c:1-6`.

**5. A file with bare CR line endings vanishes if it starts with a comment.**
- Input: `printf '# fees\rdef fee(n):\r    return n * 2\rprint(fee(2))\r' > fee.py`, which Python runs and no job loads. Run `check --min-lines 100 ok.info`, with or without the diff that adds it.
- Right: FAIL, since the file is wholly uncovered (rule 4), or else a refusal.
- Seen: PASS and exit code 0, with no mention of fee.py.

### For the owner to decide
README.md or NOTES.md gives each of these, and I saw each happen.
- **Should a binary change to a missing file be refused if it has a source file's extension?** With `diff.mnemonicPrefix` set, or `--source app` and no `--relative`, a diff whose only change is to a `-diff` source file passes. That's hard to square with rule 14.
- **Should a relative path be read from the top when it also fits a package?** A job in web/ that names `main.py`, `/ci/shared/a.py` and `/ci/shared/b.py` has web/main.py's record stamped as the top's main.py, with no warning.
- **Should `cat`-ing packages' tracefiles be caught?** If a's names `src/index.js` and `src/x.js`, and b's names `src/index.js`, b's hits count for a/src/index.js, with no warning.
- **Should `check` judge branches that jobs number differently?** You kept matching by number before `check` existed. One Node job alone has 5/5 branches and passes. Adding a second job of the same code makes that 6/7, and fails.
- **Should `check` mention the code that it passes over?** It says PASS for new lines in a committed src/build/b.c that .gitignore matches, for a new t.tpp, and for an untested file that's moved out of an excluded folder.
- **Should a record that names a link count for the link's target?** With include/h.h linked to src/h.h, the record is listed as not in the source folder, which isn't a problem, and src/h.h counts as untested.
- **Is a hidden file source?** `check` fails on a new .eslintrc.js, though NOTES.md says under Checking that changes to a hidden file are passed over. Elsewhere it speaks only of hidden folders.

These limits, which you've already kept, still give a wrong answer with exit code 0: a package at `/app`, a library's lookalikes, and stamping two revisions afterward. So do a diff that's cut between files, and the guessed end of a Python function.

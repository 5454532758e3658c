# Notes

## Rules that must always hold
1. A line counts as covered once, however many jobs reach it, and only if some job did.
2. The order in which I give the records never changes the output of `report` or `check`.
3. Records from different revisions of a file are never combined. Without `--assume-current`, no record counts unless it has its file's stamp.
4. A source file that no job loaded counts as wholly uncovered. A string in backticks or triple quotes never hides a line of its code.
5. A line that I marked as excluded counts neither for me nor against me.
6. A suite is credited alone only with code that no other suite reaches.
7. An untested stretch has no tested line in it, and no untested line is missing from the stretches.
8. A record counts for one file at most. Unless I excluded its file, a record that doesn't count is listed, and one that's left out only for its file's extension never passes with exit code 0.
9. An unstamped record never counts for a file, and is never stamped, on the strength of a prefix that only tied with another.
10. `check` never passes if a minimum is missed, by however little, or if there's a problem. Nor does it pass a diff that doesn't fit the source, that's cut inside a line or a binary patch, or that gives a change to a source file's contents only as binary. README.md's limits say when such a binary isn't known to be source.
11. `check` agrees with `report` on whether each added line, and each of its branches, counts and is covered. Nothing else counts toward a change.

## Other rules
Source files
- Links, hidden folders and whatever a .gitignore file in the source folder ignores aren't source. A hidden file outside hidden folders, such as .eslintrc.js, is.
- An extension is known in any case, as in OLD.CPP, but patterns and paths are exact. A file with no extension is like one with an unknown extension. `stamp` stamps the records of both like any others.
- The records say which lines of a loaded file count. In a file that no job loaded, every line does unless it has only comments and brackets, and no branch or function does. A file whose records were all left out counts as not loaded.
- The only block comment that's known is a `/*` that starts a line and is closed before another starts, so the text of any other counts as code. A line that starts with `#{` in Ruby, `#=` in Julia or `--[[` in Lua is code.
- Nothing between triple quotes is a comment, nor between backticks in a language with `//` comments. A quote in a comment, a one-line string or a JavaScript regular expression opens nothing.
- If it's in doubt where such a string starts or ends, as when one is never closed, then every comment below the file's first such quote counts as code. A quote on a line that's all a line comment isn't the first.
- An excluded section runs from a start mark to the next stop mark. It takes in the line of its start mark, but no code on the line of its stop mark. A start or a stop without its partner excludes nothing.

Paths
- A tracefile's prefix is the one that turns more of its paths into files of the source folder than any other does. Relative paths may instead lack a prefix, as when a job runs in one package. A path that starts with `..` has no say in which package.
- A guessed prefix that starts with `..` is tied if reading its leading `..`s as some package's folder, as `--map ..=web` does, would place at least as many of the job's paths. Any folder below the top is a package, unless it's hidden or ignored.
- A guessed prefix or package is also tied if removing less, or nothing, would lead at least as many of the job's paths to files in the source folder. Hidden and ignored files count on both sides. But one counts for a guessed package only if one of the job's paths ends in its whole name. A hidden or ignored folder that can't be read is taken to have the file.
- A path that a `--map` places in a source file still counts toward its tracefile's prefix. So if the mapped paths are the most, any other folder needs its own `--map`. A `--map` such as `/ci/src=src` is a part of the prefix /ci, and doesn't tie with it.
- A tie between prefixes is a problem, even if the files are excluded, and so is a path outside the prefix that ends like a source file's. Those records are left out until `--map` places them, even if only in a folder that doesn't exist.
- Only if every record of a tracefile has a stamp does the outer of two nested prefixes win a tie, and do paths from the top of the source folder beat a package or an absolute prefix. Nor does its prefix then tie with a package read for its `..`s, or on account of a hidden or ignored file. Any other tie is still a problem, as between the job's folder and `..`.
- A record of a file that isn't in the source folder is listed, but isn't a problem. A tracefile with no other records is one.

Revisions
- CR LF and LF line endings are the same revision.
- A line's checksum is its MD5, in base64 or hex. Anything else shows another revision.
- A `VER:` value is a stamp if it starts with `sha256:`. Any other is another tool's version.
- With `--assume-current`, if the records that would count for a file give it several such versions, each of them that has such a version and no stamp is listed as from another revision. The file's other records still count. A record that's left out for its own lines or stamp has no say in this.
- `stamp` replaces another tool's version, and leaves out the records that it can't stamp.

Counting
- A tracefile that's damaged, or cut short inside a record, stops the run. A negative count isn't a hit, and entries on line 0 are dropped.
- A function includes the functions nested in it. Percentages are rounded down, but never to 0.
- Functions that start on the same line are one, under the shortest name that isn't made up, as `anonymous_3` is. They count as called if any of them was. A guessed end comes from the function's braces and indentation, and stops at the next function that isn't indented further.
- A stretch's length is its number of untested lines. Only a covered line, or the end of the file, ends it.
- A `--suite` pattern is matched against a tracefile's path as the command line gives it, whole or relative. If several match, the first applies.

Checking
- A minimum is digits, and then perhaps a point and one digit. So `.5`, `80.`, `80.00` and `80%` are refused.
- Each file of a diff starts with its `diff --git` line. So the output of `diff -u`, a commit's message, colors and the combined diff of a merge are refused. Blank lines between files are passed over.
- A binary patch is cut short if it lacks either of its two blocks, or a block's data or closing blank line. The data itself isn't checked.
- `--map` doesn't apply to a diff's paths. A new path with no leading `b/`, as from `--no-prefix`, is taken whole. One that leaves the source folder, or goes through a link, doesn't exist.
- A link, a submodule, an ignored file and a file in a hidden folder all exist, so changes to them are passed over. So is any change to an excluded path, even a missing one.
- A missing file that the diff adds no lines to is passed over, unless it's added or changed as binary, and has a known extension or matches `--include`.
- A source file that the diff adds or changes as binary is refused, even if another part of the diff shows its lines. One that's only deleted, renamed or copied, or has its mode changed, isn't.
- A binary change's path is that of its `rename to` or `copy to` line, or else the second on its `diff --git` line, which keeps a leading `b/` if the first is the same. If there's no telling where that starts, the diff is refused.
- Lines are compared without their endings, so it doesn't matter whether the diff and the file agree on a final newline.
- A diff may name a file twice. Each part has to fit the source, and a line that both add counts once.

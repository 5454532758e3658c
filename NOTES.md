# Notes

## Open questions about the spec
- **What is a record?** The spec names no format. The program reads LCOV tracefiles, which most coverage tools can write.
- **What if a record doesn't say which revision it's from?** Most don't, and the spec says that revisions are *never* combined. So such a record is left out, unless its job stamped it or the user vouches for it with `--assume-current`.
- **Which revision is reported?** The one in the source folder, since that's where the exclusion marks are read.
- **What is a suite?** One or more jobs that share a name. A job without one is a suite by itself.

## Rules that must always hold
1. A line counts as covered once, however many jobs reach it, and only if some job did.
2. The order in which I give the records never changes the report.
3. Records from different revisions of a file are never combined.
4. A source file that no job loaded counts as wholly uncovered.
5. A line that I marked as excluded counts neither for me nor against me.
6. A suite is credited alone only with code that no other suite reaches.
7. An untested stretch has no tested line in it, and no untested line is missing from the stretches.

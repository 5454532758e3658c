#!/bin/sh
# Merges 48 jobs that each report on all of a project of 200,000 lines, in both orders.
# Set FILES to try another size: each file has 200 lines.
set -eu
files=${FILES:-1000}

awk -v files="$files" 'BEGIN {
  for (folder = 0; folder < 20; folder++) system("mkdir -p project/part" folder)
  for (file = 0; file < files; file++) {
    path = "project/part" file % 20 "/file" file ".c"
    for (line = 1; line <= 200; line++) print "step(" line ");" > path
    close(path)
  }

  # Every job reaches lines 1 to 100, and job N alone reaches line 100 + N.
  for (job = 1; job <= 48; job++) {
    path = "job" job ".info"
    for (file = 0; file < files; file++) {
      print "SF:/ci/" job "/part" file % 20 "/file" file ".c" > path
      for (line = 1; line <= 200; line++) {
        count = (line <= 100 || line == 100 + job) ? 7 : 0
        print "DA:" line "," count > path
        if (line % 20 == 1) print "FN:" line "," line + 19 ",f" line "\nFNDA:" count ",f" line > path
        if (line % 10 == 0) print "BRDA:" line ",0,0," count "\nBRDA:" line ",0,1,0" > path
      }
      print "end_of_record" > path
    }
    close(path)
  }
}'

"$PROGRAM" report --source project --assume-current --all $(ls job*.info) > forward
"$PROGRAM" report --source project --assume-current --all $(ls -r job*.info) > backward
cmp forward backward

tr -s ' ' < forward > report
grep -qxF " $((files * 148))/$((files * 200)) 74.0% $((files * 14))/$((files * 40)) 35.0% (total)" report
grep -qxF " 52 part0/file0.c:149-200" report
grep -qxF " $files $files 1 job10.info" report
grep -qxF " $files 0 1 job48.info" report

# A change that adds every line has the whole project's numbers.
for path in $(cd project && echo */*.c); do
  printf 'diff --git a/%s b/%s\n--- /dev/null\n+++ b/%s\n@@ -0,0 +1,200 @@\n' $path $path $path
  sed 's/^/+/' project/$path
done > change.diff

"$PROGRAM" check --source project --assume-current --diff change.diff \
  --min-lines 74 --min-branches 35 job*.info > checked
tr -s ' ' < checked | grep -qxF "$(grep -F '(total)' report)"

# Another tool's version on the records of half the jobs changes nothing.
for job in job*[13579].info; do
  awk '{ print } /^SF:/ { print "VER:r" ++file }' $job > versioned
  mv versioned $job
done

"$PROGRAM" report --source project --assume-current --all job*.info > mixed
cmp forward mixed

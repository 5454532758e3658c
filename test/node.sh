#!/bin/sh
# Merges what a real coverage tool writes: Node's test runner, in two checkouts of one project.
set -eu

if ! node -e 'process.exit(require("node:test/reporters").lcov ? 0 : 1)' 2> /dev/null; then
  echo "needs a Node that has the lcov reporter" > "$SKIP_FILE"
  exit 0
fi

mkdir -p project/src project/test
cat > project/src/sign.js <<'END'
function sign(n) {
  if (n < 0) {
    return -1;
  }
  return 1;
}
function twice(n) {
  console.log(n); // LCOV_EXCL_LINE
  return 2 * n;
}
module.exports = { sign, twice };
END
echo 'module.exports = 1;' > project/src/unused.js
echo 'require("../src/sign.js").sign(-3);' > project/test/negative.js
echo 'require("../src/sign.js").sign(3);' > project/test/positive.js

run_job() {
  cp -R project "$1"
  (
    cd "$1"
    node --test --experimental-test-coverage --test-reporter=lcov "test/$1.js" > lcov.info
    "$PROGRAM" stamp --suite "$1" lcov.info > "../$1.info"
  )
}

expect_line() {
  tr -s ' ' < report | grep -qF -- "$1" || { echo "expected '$1' in:"; cat report; exit 1; }
}

run_job negative
run_job positive
"$PROGRAM" report --source project --exclude test negative.info positive.info > report
expect_line ' 7/11 63.6% '
expect_line ' no src/sign.js:7-10 twice'
expect_line ' 3 src/sign.js:7-10'
expect_line ' 1 src/unused.js'
expect_line ' src/sign.js:3-4'

# After an edit, both jobs are of an older revision.
echo '// A new comment.' >> project/src/sign.js
code=0
"$PROGRAM" report --source project --exclude test negative.info positive.info > report 2> err || code=$?
[ "$code" = 1 ]
expect_line ' 0/8 0.0% '
expect_line 'records from another revision'

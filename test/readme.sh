#!/bin/sh
# Runs each command in README.md that follows a $, and expects the output that's shown below it.
set -eu

project=$(dirname "$0")/..
mkdir out
ln -s "$PROGRAM" out/covmerge
cp -R "$project/example" example

# An example lasts until the next line of prose. Blank lines aren't compared.
awk '/^    \$ / { is_example = 1 } /^[^ ]/ { is_example = 0 } is_example && NF { print substr($0, 5) }' \
  "$project/README.md" > expected

grep '^\$ ' expected | while read -r prompt command; do
  echo "$prompt $command"
  sh -c "$command" 2>&1 || echo $? >> failures
done | grep . > actual

diff expected actual

# Only the check fails, by missing its minimum.
[ "$(cat failures)" = 4 ]

#!/bin/sh
# Checks a change as the real git writes it, with every kind of file and many of git's options.
set -eu

if ! command -v git > /dev/null; then
  echo "needs git" > "$SKIP_FILE"
  exit 0
fi

# Neither the user's settings nor a repository that's running a hook may affect this one.
unset $(git rev-parse --local-env-vars)
export GIT_CONFIG_GLOBAL=/dev/null GIT_CONFIG_NOSYSTEM=1
git init -q repository
mkdir repository/app
cd repository/app

printf 'a();\n\nb();\nc();\nd();\ne();\nf();\ng();\nh();\ni();' > edited.c
printf 'j();\nk();\nl();\nm();\n' > 'old name.c'
printf 'n();\r\n' > windows.c
printf '\0a' > picture.png
for name in deleted moved mode now_a_link; do echo "$name();" > $name.c; done
git add -A
base=$(git write-tree)

printf 'a();\n\n++ i;\nb();\nc();\nd();\ne();\nf();\ng();\nh();\nlast();' > edited.c
mv 'old name.c' 'new name.c'
echo 'o();' >> 'new name.c'
printf 'p();\r\n' >> windows.c
printf '\0b' > picture.png
rm deleted.c
mv moved.c elsewhere.c
chmod +x mode.c
ln -sf nowhere now_a_link.c
echo 'q();' > 'ß "1".c'
: > empty.c
mkdir .hidden submodule
echo 'r();' > .hidden/a.c
git add -A
git update-index --add --cacheinfo "160000,$base,app/submodule"

printf 'SF:/ci/edited.c\nDA:1,0\nDA:3,1\nDA:11,0\nend_of_record\n' > ../../unit.info
cat > ../../expected <<'END'
Coverage of the change
  Lines         Branches     File and what's untested
    1/5  20.0%       0/0  -  (total)
    1/2  50.0%       0/0  -  edited.c:11
    0/1   0.0%       0/0  -  new name.c:5
    0/1   0.0%       0/0  -  windows.c:2
    0/1   0.0%       0/0  -  ß "1".c:1

PASS
END

# Takes the exit code to expect, and then options for git.
check() {
  expected_code=$1
  shift
  code=0
  git diff --cached "$@" "$base" |
    "$PROGRAM" check --diff - --min-lines 20 --assume-current ../../unit.info > ../../out 2>&1 ||
    code=$?
  [ "$code" = "$expected_code" ] || { echo "$*: exit code $code"; cat ../../out; exit 1; }
}

for option in -U0 -U1 -U3 -U99 -W -B -C -D --binary --full-index --no-prefix; do
  check 0 --relative $option
  diff ../../expected ../../out
done

# A binary patch is refused, wherever it's cut.
git diff --cached --relative --binary "$base" -- picture.png > ../../whole
for size in $(seq $(($(wc -c < ../../whole) - 1))); do
  code=0
  head -c "$size" ../../whole |
    "$PROGRAM" check --diff - --min-lines 0 --assume-current ../../unit.info > ../../out 2>&1 ||
    code=$?
  [ "$code" = 2 ] && grep -qF 'cut short' ../../out || { echo "cut at $size: $code"; exit 1; }
done

check 2
grep -qF 'app/.hidden/a.c: the diff adds lines' ../../out

# Git never goes through a link, so this diff is of another revision.
mv .hidden .moved
ln -s .moved .hidden
check 2 --relative
grep -qF '.hidden/a.c: the diff adds lines' ../../out

# Takes a source file's name, and then options for git. The change can be checked only as text.
check_binary() {
  name=$1
  shift
  git add -A
  for option in -p --binary --no-prefix; do
    check 2 --relative $option "$@"
    grep -qF "covmerge: $name: the diff gives this source file as binary" ../../out
  done

  check 4 --relative --text "$@"
  base=$(git write-tree)
}

git add -A
base=$(git write-tree)

# Git calls UTF-16 binary.
mkdir b 'a b'
for name in wide.c b/wide.c 'a b/this and that.c' 'ß "2".c'; do
  printf '%s\n\0s\0(\0)\0;\0\n\0' "$name" > "$name"
  check_binary "$name"
done

echo '*.c -diff' > .gitattributes
mv 'new name.c' 'a b/newer name.c'
echo 't();' >> 'a b/newer name.c'
check_binary 'a b/newer name.c'

# Its paths look missing without --relative, or with prefixes other than a/ and b/.
echo 'v();' >> edited.c
git add -A
check 2
grep -qF 'covmerge: app/edited.c: the diff gives this file as binary' ../../out
git config diff.mnemonicPrefix true
check 2 --relative
grep -qF 'covmerge: i/edited.c: the diff gives this file as binary' ../../out
git config --unset diff.mnemonicPrefix
base=$(git write-tree)

{ cat 'a b/newer name.c'; echo 'u();'; } > 'ß copy.c'
check_binary 'ß copy.c' --find-copies-harder

# None of these changes the contents of a source file that's still there.
rm wide.c
mv b/wide.c b/moved.c
chmod +x windows.c
printf '\0c' > picture.png
git add -A
for option in -p --binary -D; do check 0 --relative $option; done

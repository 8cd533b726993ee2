#!/bin/sh
# Tests the output and exit codes of the built program, $PROGRAM. It runs in an empty folder.
set -eu

# Runs a command, saves what it prints in the files out and err, and checks its exit code.
expect_exit() {
  expected_code=$1
  shift
  code=0
  "$@" > out 2> err || code=$?
  if [ "$code" != "$expected_code" ]; then
    echo "$*: expected exit code $expected_code, but got $code: $(cat err)"
    exit 1
  fi
}

expect_text() {
  grep -qF -- "$2" "$1" || { echo "expected '$2' in $1, but got: $(cat "$1")"; exit 1; }
}

printf 'color white ivory\nslab a white 100 x 100 x 10\n' > in
expect_exit 0 "$PROGRAM" in
expect_text out 'a: block 100 x 100 x 10 mm, 190 g white'

expect_exit 2 "$PROGRAM" missing
expect_text err 'no such file or folder'

expect_exit 0 "$PROGRAM" --help
expect_text out usage

# Runs a command that makes the last picture the recipe, and then the program, which has to refuse.
expect_recipe_kept() {
  rm -rf r o away
  mkdir o away
  printf 'color white ivory\nslab a white 9 x 9 x 9\nslice a\n' | tee original > r
  sh -c "$1"
  before=$(ls -Ai o)
  expect_exit 2 "$PROGRAM" "$2" -o "$3"
  expect_text err slice-01.svg
  cmp "$2" original && [ ! -s out ] && [ "$(ls -Ai o)" = "$before" ] || { echo "$1"; exit 1; }
}

expect_recipe_kept 'mv r o/slice-01.svg' "$PWD/o/slice-01.svg" away/../o
expect_recipe_kept 'mv r o/slice-01.svg; ln -s o/slice-01.svg r' r o
expect_recipe_kept 'mv r o/slice-01.svg; ln -s ../o away/link' o/slice-01.svg away/link
expect_recipe_kept 'ln r o/slice-01.svg' r o
expect_recipe_kept 'ln -s ../r o/slice-01.svg' r o
expect_recipe_kept 'mv r o/r; ln -s r o/slice-01.svg' o/r o
expect_recipe_kept 'ln -s ../r away/link; ln -s ../away/link o/slice-01.svg' r o
expect_recipe_kept 'ln -s ../original o/step-01.svg; ln r o/slice-01.svg' r o

# A link to any other file isn't the recipe, and no picture is saved through it.
rm o/slice-01.svg
expect_exit 3 "$PROGRAM" r -o o
cmp r original

# No link is followed out of the folder, whether it's a picture or the recipe.
rm o/step-01.svg
ln r away/twin
ln -s ../away/twin o/slice-01.svg
expect_exit 3 "$PROGRAM" r -o o
ln -s ../r o/link
expect_exit 2 "$PROGRAM" o/link -o o
expect_text err 'access is denied'
cmp r original

# A roll of a million tonnes, with the most twist, is cut exactly by length, and by width to 2%.
cat > roll <<END
color white white
color blue blue
slab a white 100000 x 70000 x 1000
slab b blue 100000 x 70000 x 76000
stack a b as it
roll it
twist it 360000
END
{ cat roll; echo 'cut it into a b c at 10000 30000'; } > in
expect_exit 0 "$PROGRAM" in
expect_text out '10000 long, 1900000000 g white + 144400000000 g blue'
expect_text out '20000 long, 3800000000 g white + 288800000000 g blue'
expect_text out '40000 long, 7600000000 g white + 577600000000 g blue'

{ cat roll; echo 'halve it into left right by width'; } > in
expect_exit 0 "$PROGRAM" in
white=$(sed -n 's/^  left: .* \([0-9]*\) g white.*/\1/p' out | tail -n 1)
[ "$white" -ge 6517000000 ] && [ "$white" -le 6783000000 ] || { cat out; exit 1; }

# It's trimmed exactly by length, and then down to a micron of its width.
{ cat roll; echo 'trim it to 10000 into ends'; echo 'trim it to 0.001 by width into sides'; } > in
expect_exit 0 "$PROGRAM" in
expect_text out '10000 long, 1900000000 g white + 144400000000 g blue'
expect_text out '60000 long, 11400000000 g white + 866400000000 g blue'
expect_text out 'it: block 0.001 x 10000 x 87749.6 mm'

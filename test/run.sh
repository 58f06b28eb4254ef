#!/bin/sh
# Tests the output and exit codes of the built program, $PROGRAM. It runs in an empty folder.
set -eu

# Runs a command, saves what it prints in the files out and err, and checks its exit code.
expect_exit() {
  expected_code=$1
  shift
  code=0
  "$@" > out 2> err || code=$?
  if [ "$code" != "$expected_code" ]; then
    echo "$*: expected exit code $expected_code, but got $code: $(cat err)"
    exit 1
  fi
}

expect_text() {
  grep -qF -- "$2" "$1" || { echo "expected '$2' in $1, but got: $(cat "$1")"; exit 1; }
}

expect_exit 0 "$PROGRAM" print WH-204817 'Installed 2024-03-18' --out label.pgm
expect_text err 'allowance: any 13 spoiled patches'

expect_exit 0 "$PROGRAM" print WH-204817 'Installed 2024-03-18' --out -
cmp out label.pgm

# An output that's a link is followed, and one that's a device is written in place.
ln -s target.pgm link.pgm
expect_exit 0 "$PROGRAM" print WH-204817 'Installed 2024-03-18' --out link.pgm
test -L link.pgm
cmp target.pgm label.pgm
expect_exit 0 "$PROGRAM" print WH-204817 --out /dev/null

printf 'WH-204817\nInstalled 2024-03-18\n' > expected
expect_exit 0 "$PROGRAM" read label.pgm
diff expected out
"$PROGRAM" read - < label.pgm | diff expected -
mkfifo pipe
cat label.pgm > pipe &
"$PROGRAM" read pipe | diff expected -
"$PROGRAM" print WH-204817 'Installed 2024-03-18' -p extreme -o - | "$PROGRAM" read - | diff expected -

# A saved picture replaces the file that a link leads to, and isn't made if the text is lost.
expect_exit 0 "$PROGRAM" print WH-1 --out link.pgm
expect_exit 0 "$PROGRAM" read label.pgm --save link.pgm
test -L link.pgm
cmp target.pgm label.pgm
expect_exit 3 sh -c '"$PROGRAM" read label.pgm --save lost.pgm > /dev/full'
test ! -e lost.pgm
expect_exit 3 "$PROGRAM" read label.pgm --save /dev/stdout
diff expected out

# Notes are read from standard input that's a file, too.
{ printf 'P5\n# Taken today\n'; tail -c +4 label.pgm; } > noted.pgm
expect_exit 0 "$PROGRAM" read - --notes < noted.pgm
{ cat expected; echo 'note: Taken today'; } | diff - out

# These notes are more than a pipe holds, so most are lost, and then nothing is saved.
{ echo P5; yes '# Taken today' | head -n 200000; tail -c +4 label.pgm; } > noted.pgm
{ "$PROGRAM" read noted.pgm --notes --save lost.pgm 2> err || echo $? > code; } | head -n 2 > out
diff expected out
echo 3 | diff - code
test ! -e lost.pgm

head -c 5000 label.pgm > short.pgm
expect_exit 2 "$PROGRAM" read short.pgm
expect_text err 'fewer pixels'

# This pipe never ends, since the script keeps it open.
exec 3<> pipe
printf 'GIF89a' >&3
expect_exit 2 timeout 10 "$PROGRAM" read pipe
expect_text err "isn't a gray picture"
exec 3>&-

expect_exit 2 "$PROGRAM" print "$(printf 'WH-\377')" --out bad.pgm
expect_text err "isn't UTF-8"

expect_exit 0 "$PROGRAM" --help
expect_text out usage

#!/bin/sh
# Tests the output and exit codes of the built program, $PROGRAM. It runs in an empty folder.
set -eu

# Runs a command, saves what it prints in the files out and err, and checks its exit code.
expect_exit() {
  expected_code=$1
  shift
  code=0
  "$@" > out 2> err || code=$?
  if [ "$code" != "$expected_code" ]; then
    echo "$*: expected exit code $expected_code, but got $code: $(cat err)"
    exit 1
  fi
}

expect_text() {
  grep -qF -- "$2" "$1" || { echo "expected '$2' in $1, but got: $(cat "$1")"; exit 1; }
}

add_run() {
  mkdir -p "$1/$2"
  head -c "$3" /dev/urandom > "$1/$2/data"
  ln -s "$PWD/$1/$2" "links/$2"
}

mkdir links a b
add_run a x 400000
add_run a y 400000
cat > site.json <<END
{
  "links": "$PWD/links",
  "quiet_seconds": 0,
  "volumes": [
    {"name": "a", "path": "$PWD/a", "capacity": "1MB"},
    {"name": "b", "path": "$PWD/b", "capacity": "1MB"}
  ]
}
END

expect_exit 0 "$PROGRAM" plan site.json
expect_text out 'a -> b'

expect_exit 0 "$PROGRAM" apply site.json
expect_text out 'Moved: x, a -> b'
[ "$(readlink links/x)" = "$PWD/b/x" ]
[ "$(ls -A a)" = y ]

expect_exit 3 flock links/.rebalance-lock "$PROGRAM" apply site.json
expect_text err 'another rebalance'

expect_exit 2 "$PROGRAM" plan missing.json
expect_text err 'no such file or folder'

expect_exit 0 "$PROGRAM" --help
expect_text out usage

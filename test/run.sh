#!/bin/sh
# Tests the output and exit codes of the built program, $PROGRAM. It runs in an empty folder.
set -eu

# Runs a command, saves what it prints in the files out and err, and checks its exit code.
expect_exit() {
  expected_code=$1
  shift
  code=0
  "$@" > out 2> err || code=$?
  if [ "$code" != "$expected_code" ]; then
    echo "$*: expected exit code $expected_code, but got $code: $(cat err)"
    exit 1
  fi
}

expect_text() {
  grep -qF -- "$2" "$1" || { echo "expected '$2' in $1, but got: $(cat "$1")"; exit 1; }
}

mkdir line
printf 'margin_percent,dial_max,scale_step\n2,999,0.1\n' > line/plant.csv
printf 'product,label,unit,ml_per_step\nGel,200,g,0.4\n' > line/products.csv
printf 'batch,product,density,temperature\nB1,Gel,1,25\n' > line/batches.csv
printf 'time,batch,nozzle,setting,temperature,weights\n' > line/samples.csv
printf 'time,nozzle,action,note\n' > line/maintenance.csv
expect_exit 0 "$PROGRAM" line
expect_text out '12      510  204.00 g'

# The example in README.md.
example=$(dirname "$0")/../example
expect_exit 0 "$PROGRAM" "$example"
expect_text out 'Next batch: L107, Shampoo Coco, at 25 °C'
expect_text out 'RAISE to 471 (+4)'
expect_text out 'LOWER to 465 (-4)'
expect_text out 'Nozzle 9 scatters 2.3 times'
sed -n '/^    Next batch:/,/^    Nozzle 9 scatters/{s/^    //;p;}' "$example/../README.md" | diff - out
expect_exit 0 "$PROGRAM" "$example" --estimates
expect_text out '3  +0.37%  give or take 0.12%'

# Advice that couldn't be written mustn't pass for advice that was given.
if [ -w /dev/full ]; then
  expect_exit 3 sh -c '"$0" line > /dev/full' "$PROGRAM"
  expect_text err 'the output is incomplete'
fi

expect_exit 2 "$PROGRAM" missing
expect_text err 'no such file or folder'

expect_exit 0 "$PROGRAM" --help
expect_text out usage

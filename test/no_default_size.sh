#!/bin/sh
# No max_payload suits every wire, so a program that doesn't choose one mustn't compile.
set -eu

mkdir -p tmp
program=tmp/no_default_size.stet
trap 'rm -f "$program"' EXIT

check() {
  cat > "$program" <<END
import framelock { Receiver }

fn main() { Console.print("{$1.is_locked()}") }
END
  stet check "$program" 2>&1
}

expect_refused() {
  if report=$(check "$1"); then
    echo "$1 compiles, though it chooses no max_payload"
    exit 1
  fi
  echo "$report" | grep -q 'error.*max_payload' || { echo "$report"; exit 1; }
}

check 'Receiver.new(max_payload: 64)'
expect_refused 'Receiver.new()'

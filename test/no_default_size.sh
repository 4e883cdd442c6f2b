#!/bin/sh
# No max_payload suits every wire, so a program that doesn't choose one mustn't compile.
set -eu

mkdir -p tmp
program=tmp/no_default_size.stet
trap 'rm -f "$program"' EXIT

check() {
  cat > "$program" <<END
import framelock { Receiver }

fn main() { Console.print("{$1.is_locked()}") }
END
  stet check "$program" 2>&1
}

status=0
expect_refused() {
  if report=$(check "$1"); then
    echo "$1 compiles, though it chooses no max_payload"
    status=1
  elif ! echo "$report" | grep -q 'error.*max_payload'; then
    echo "$report"
    status=1
  fi
}

others='lock_after: 3, skip_up_to: 200, has_checks: true, unlock_after: 0'
for make in Receiver.new Receiver; do
  check "$make(max_payload: 64)"
  check "$make(max_payload: 64, $others)"
  expect_refused "$make()"
  expect_refused "$make($others)"
done
exit $status

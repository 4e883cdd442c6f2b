#!/bin/sh
# Adds the package to a new project, as a user would. Its proofs can pass here and still fail there,
# or hide a fact that the user's own claims need.
set -eu

package=$PWD
scratch=$(mktemp -d)
trap 'rm -rf "$scratch"' EXIT
cd "$scratch"
stet new user tool empty
cd user
added=$(stet add "$package" local/framelock) || { echo "$added"; exit 1; }
if echo "$added" | grep 'may not terminate'; then exit 1; fi

rm -f src/main.tests
run_example() {
  awk -v wanted="$1" '/^```$/ { inside = 0 } inside; /^```stet$/ { inside = ++seen == wanted }' \
    "$package/README.md" > src/main.stet
  stet run src/main.stet
}

test "$(run_example 1)" = "$(printf '31 kWh\n9 kWh')"
test "$(run_example 2)" = "$(printf '31 kWh\n9 kWh (after a failure)\n1 failed')"
test "$(run_example 3)" = "$(printf '31 kWh\n9 kWh')"

cat >> src/main.stet <<'END'

pub fn hear(edit receiver: Receiver, bytes: [u8]) {
  claim never panics
  claim terminates

  receiver.feed(bytes, _ => {})
  receiver.mark_break()
}
END
stet prove --thorough

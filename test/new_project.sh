#!/bin/sh
# Adds the package to a new project, as a user would. Its proofs can pass here and still fail there,
# or hide a fact that the user's own claims need.
set -eu

package=$PWD
scratch=$(mktemp -d)
trap 'rm -rf "$scratch"' EXIT
cd "$scratch"
stet new user tool empty
cd user
added=$(stet add "$package" local/framelock) || { echo "$added"; exit 1; }
if echo "$added" | grep 'may not terminate'; then exit 1; fi

rm -f src/main.tests
sed -n '/^```stet$/,/^```$/p' "$package/README.md" | grep -v '^```' > src/main.stet
test "$(stet run src/main.stet)" = "$(printf '31 kWh\n9 kWh')"

cat >> src/main.stet <<'END'

pub fn hear(edit receiver: Receiver, bytes: [u8]) {
  claim never panics
  claim terminates

  receiver.feed(bytes, _ => {})
}
END
stet prove --thorough

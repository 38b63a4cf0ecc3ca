#!/bin/sh
# Runs the built program on inputs that would take hours if it tried every pair of records, or
# looked at every record in every round.
#
# Each case in large/ gets an empty folder, and stops at its first failure. They go one at a time,
# since they have time limits.
set -u

code=0
for script in "$(cd "$(dirname "$0")" && pwd)"/large/*.sh; do
  name=$(basename "$script" .sh)
  (mkdir "$name" && cd "$name" && sh -eu "$script") || { echo "large/$name.sh failed"; code=1; }
done
exit $code

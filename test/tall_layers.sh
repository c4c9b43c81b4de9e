#!/bin/sh
# Tall layers cost about what wide ones do, with as many as are allowed.
set -e
. "$(dirname "$0")/scatter.sh"

# Runs wide.shot and then tall.shot. The margin is for a machine that's busy with other work.
take_about_as_long() {
  start=$(date +%s)
  "$PROGRAM" --shot wide.shot "$@" --output wide.out > report
  limit=$((4 * ($(date +%s) - start) + 10))
  timeout "$limit" "$PROGRAM" --shot tall.shot "$@" --output tall.out > report || {
    echo "tall.shot failed, or took over $limit seconds: $(head -n 1 tall.shot), $*"
    exit 1
  }
}

scatter wide 65535 200 1 1920 1080
scatter tall 65535 1 200 1920 1080
take_about_as_long --nodes 8

# So does a tall frame.
scatter wide 65535 3 2 65535 16
scatter tall 65535 2 3 16 65535
take_about_as_long --nodes 1

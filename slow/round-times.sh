#!/bin/sh
# Times the rounds that README.md speaks of and four drawn ones, or else those that are named. It
# takes minutes, so the gate leaves it out. Run it by hand, on an idle machine, after a change to
# the planner or the appeal. Set PROGRAM to time another build.
set -eu
cd "$(dirname "$0")/.."
[ -n "${PROGRAM:-}" ] || stet build
[ $# -gt 0 ] || set -- defaults warm roomy 1 2 3 4
ALL_DATA=$(mktemp -d)
trap 'rm -rf "$ALL_DATA"' EXIT
export PORT="${PORT:-8090}" PROGRAM="${PROGRAM:-$PWD/tmp/main}" PYTHONPATH=test
for drive; do
  env -u DATABASE_URL DATA="$ALL_DATA/$drive" kit/bin/with-database python3 slow/round_time.py "$drive"
done

#!/bin/sh
# Runs test/drive.py with the 10,000 people that README.md speaks of, who then each return a
# garment. It takes over a minute, so the gate leaves it out. Run it by hand after a change to the
# planner, the appeal or saving.
set -eu
cd "$(dirname "$0")/.."
stet build
DATA=$(mktemp -d)
trap 'rm -rf "$DATA"' EXIT
export DATA PEOPLE=10000 RETURNS=1 PORT="${PORT:-8090}" PROGRAM="$PWD/tmp/main"
env -u DATABASE_URL kit/bin/with-database python3 test/drive.py

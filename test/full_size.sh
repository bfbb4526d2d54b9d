#!/bin/sh
# Runs ten million calls, with thousands of crashes, through an optimized build. The benchmark fails
# if any run's answers or final board differ from the bare driver's.
set -e
folder=$(mktemp -d)
trap 'rm -r "$folder"' EXIT
stet build bench/main.stet -o "$folder/bench"
"$folder/bench" > "$folder/report"
cat "$folder/report"
grep -q ' 10000 crashes' "$folder/report"
grep -q ' 2000 crashes' "$folder/report"

# A tenth of a season. The digest is that of the first, untuned version of the package.
stet build bench/season.stet -o "$folder/season"
"$folder/season" 20000000 > "$folder/report"
cat "$folder/report"
grep -qx '2000 crashes, 2189 blasts, answers 0fa41d6994a2ee59' "$folder/report"

# A million updates, and updates of a million steps. It fails if faults change an answer or a board.
stet build bench/updates.stet -o "$folder/updates"
"$folder/updates" > "$folder/report"
cat "$folder/report"
grep -q ' 2000 crashes' "$folder/report"

# Clears of a full board, and an update with half a million. It fails if anything is left up.
stet build bench/clears.stet -o "$folder/clears"
"$folder/clears"

# A million updates after a full board has been cleared. It fails if the last match slows them.
stet build bench/next_match.stet -o "$folder/next_match"
"$folder/next_match"

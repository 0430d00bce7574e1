#!/bin/sh
# Runs the benchmark's load in an optimized build. The checksums are from a build that used the plain
# search.
set -eu
folder=$(mktemp -d)
trap 'rm -rf "$folder"' EXIT
stet build bench/load.stet -o "$folder/load"

cat > "$folder/expected" <<END
674974 edits, checksum 11452876591250705109
53640 edits, checksum 11652154205260640860
17482 edits, checksum 8978282664417545649
66618 edits, checksum 7738737072412240093
END

"$folder/load" | sed -n 's/.* ms, //p' | diff "$folder/expected" -

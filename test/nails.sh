#!/bin/sh
# No module mentions nails, but for the one that listens for them. This reads the source, since a
# rare remark might not come up in any game that's tested.
set -eu

cd "$(dirname "$0")/../src"
found=$(grep -ril --include='*.stet' nail .)
[ "$found" = ./commands.stet ] || { echo "nails are mentioned in: $found"; exit 1; }

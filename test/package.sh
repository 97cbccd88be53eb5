#!/bin/sh
# Adds the library to a new project, as another program would, and runs README.md's example there.
set -eu

library=$(cd "$(dirname "$0")/.." && pwd)
stet new caller tool empty
cd caller
stet add "$library" league/draft_picks
awk '/^```/ { in_example = ($0 == "```stet"); next } in_example' "$library/README.md" > src/main.stet
stet run src/main.stet > out
diff - out <<'END'
BOS has ATL's pick
ATL has BOS's pick
delivered
END

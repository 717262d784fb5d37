#!/bin/bash
# Runs the example in README.md, and compares what it prints with what's shown there.
set -eu

readme="$(dirname "$0")/../README.md"

# Prints what's in the blocks that are fenced as this language.
blocks() { sed -n "/^\`\`\`$1\$/,/^\`\`\`\$/{/^\`\`\`/!p}" "$readme"; }

mkdir bin example
ln -s "$PROGRAM" bin/spread
blocks sh > commands
blocks text > shown
[ -s commands ] && [ -s shown ] || { echo "README.md has no example"; exit 1; }

(PATH="$PWD/bin:$PATH" && cd example && bash ../commands) > printed 2>&1 || true
diff shown printed

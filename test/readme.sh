#!/bin/sh
# Runs each command that README.md shows on the built program, $PROGRAM, and expects what it shows.
set -eu
top=$(dirname "$0")/..
mkdir tmp examples
ln -s "$PROGRAM" tmp/scintillator
cp "$top"/examples/*.json examples

# Prints the lines of README.md's blocks of this kind.
blocks() { sed -n "/^\`\`\`$1\$/,/^\`\`\`\$/p" "$top/README.md" | grep -v '^```'; }

# Each console block is a command after "$ ", and then its output. A failing design exits with 1.
blocks console > shown
sed -n 's/^\$ //p' shown > commands
test "$(wc -l < commands)" = 4
while read -r command; do
  echo "\$ $command"
  sh -c "$command" || test $? = 1
done < commands > printed
diff shown printed

# The row and the timing that it shows are those of the examples.
blocks json | sed 's/^ *//' > excerpts
test "$(wc -l < excerpts)" = 3
head -n 2 excerpts | while read -r line; do grep -qF "$line" examples/rows.json; done
grep -qF "$(tail -n 1 excerpts)" examples/timed.json

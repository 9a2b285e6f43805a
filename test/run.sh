#!/bin/sh
# Tests what the simulated machine can't show: real pipes, and arguments that aren't UTF-8.
set -eu

cat <<'END' | "$PROGRAM" build -o index -
<mediawiki><page><title>T</title>
<revision><id>1</id><timestamp>2020-01-01T00:00:00Z</timestamp><text>a région</text></revision>
<revision><id>2</id><timestamp>2020-01-02T00:00:00Z</timestamp><text>région</text></revision>
</page></mediawiki>
END
test "$("$PROGRAM" count index région)" = 2
test "$(cat index | "$PROGRAM" count /dev/stdin région)" = 2

# The runtime uses this private-use character, U+10FE80, to stand for a byte that isn't UTF-8.
private=$(printf '\364\217\272\200')
echo "<mediawiki><page><title>T</title><revision><id>1</id>
<timestamp>2020-01-01T00:00:00Z</timestamp><text>a$private</text></revision></page></mediawiki>" |
  "$PROGRAM" build -o private.index -
test "$("$PROGRAM" count private.index "a$private")" = 1

# This phrase has the byte that separates revisions inside the index.
code=0
"$PROGRAM" count index "$(printf 'n\377r')" > out 2> err || code=$?
test "$code" = 2
test ! -s out
grep -q 'must be UTF-8' err

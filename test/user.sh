#!/bin/sh
# Adds the package to a new program, and runs and releases the README's examples, as a user would.
set -eu
package=$PWD
program=$(mktemp -d)
trap 'rm -rf "$program"' EXIT
cd "$program"
stet new . tool empty > /dev/null

# The user is told of the one panic that's meant, and of no guard or loop that isn't proved.
stet add "$package" local/dirtyarray > added.txt 2>&1 || { cat added.txt; exit 1; }
grep -qF 'has 1 call of `panic`. ' added.txt || { cat added.txt; exit 1; }

echo '  may use Random.below' >> package.stet
example() { awk -v n="$1" '/^```/ { fences += 1; next } fences == 2 * n - 1' "$package/README.md"; }

# The second example borrows the first one's import and `send`. The others run as they're shown.
{ example 1 | sed '/^fn main/,$d'; example 2; } > src/main.stet
stet run src/main.stet > printed.txt
printf '0: [1, 1, 1, 1]\n4: [2, 2]\n30: [9]\n' | diff - printed.txt

example 3 > src/main.stet
stet run src/main.stet > printed.txt
diff - printed.txt <<'END'
[0, 7, 0, 0, 0, 0, 0, 5]: desk 5, screen 10
[0, 3, 0, 0, 0, 0, 0, 5]: desk 0, screen 10
END

example 1 > src/main.stet
stet run src/main.stet > printed.txt
printf '3: [7, 0, 8, 9]\n20: [1]\n' | diff - printed.txt

# A user's release proves the package's claims again, and takes less for granted than ours does.
release() { stet release > released.txt 2>&1 || { cat released.txt; exit 1; }; }
release

sed 's|import dirtyarray|import local/dirtyarray|' "$package/tests/every_call.stet" > src/main.stet
release
[ "$(out/main)" = '12 5 clean true' ]

#!/bin/sh
# Releases programs that import the package, and checks what they print. Each release proves the
# package's claims again, without proofs/found/, so this takes minutes. Run it from the package's top.
set -eu
package=$PWD
folder=$(mktemp -d)
trap 'rm -rf "$folder"' EXIT
failed=0

# Takes a name and the output that's expected, and reads the program's main file.
check() {
  mkdir "$folder/$1"
  cd "$folder/$1"
  stet new . tool empty >/dev/null </dev/null
  stet add "$package" ops/watchers >/dev/null 2>&1 </dev/null
  echo '  may use Random' >>package.stet
  cat >src/main.stet
  if stet release -o out/main >report 2>&1 && [ "$(out/main)" = "$2" ]; then
    echo "$1: released"
  else
    echo "$1: FAILED"
    tail -n 20 report
    failed=1
  fi
}

# Prints README.md's blocks of some kind, up to the one with this number.
blocks() {
  awk -v start="\`\`\`$1" -v last="$2" '
    $0 == "```" { inside = 0 }
    inside { print }
    $0 == start { inside = ++count <= last }
  ' "$package/README.md"
}

blocks stet 1 >"$folder/first.stet"
check first "$(blocks text 1)" <"$folder/first.stet"

{ blocks stet 3 | grep -vx '}'; echo '}'; } >"$folder/joined.stet"
check joined "$(blocks text 3)" <"$folder/joined.stet"

grep -v 'monitor.collect()' "$folder/joined.stet" >"$folder/uncollected.stet"
check uncollected "$(blocks text 3 | tail -n 6)" <"$folder/uncollected.stet"

check no-rules 0 <<'END'
import ops/watchers { Monitor }

fn main() {
  var monitor = Monitor.new([])
  Console.print("{monitor.collect().objects}")
}
END

exit $failed

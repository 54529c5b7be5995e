#!/bin/sh
# Releases programs that import the package, and checks what they print. Each release proves the
# package's claims again, without proofs/found/, so this takes minutes. Run it from the package's
# top. With --fresh, each starts with no cache, as on a new machine, which takes half an hour.
set -eu
flag=${1:-}
. test/importing.sh
failed=0

# Takes a name and the output that's expected, and reads the program's main file.
check() {
  new_importer "$1"
  if stet release $flag -o out/main >report 2>&1 && [ "$(out/main)" = "$2" ]; then
    echo "$1: released"
  else
    echo "$1: FAILED"
    tail -n 20 report
    failed=1
  fi
}

# Prints README.md's blocks of some kind, up to the one with this number.
blocks() {
  awk -v start="\`\`\`$1" -v last="$2" '
    $0 == "```" { inside = 0 }
    inside { print }
    $0 == start { inside = ++count <= last }
  ' "$package/README.md"
}

blocks stet 1 >"$folder/first.stet"
check first "$(blocks text 1)" <"$folder/first.stet"

{ blocks stet 3 | grep -vx '}'; echo '}'; } >"$folder/joined.stet"
check joined "$(blocks text 3)" <"$folder/joined.stet"

grep -v 'monitor.collect()' "$folder/joined.stet" >"$folder/uncollected.stet"
check uncollected "$(blocks text 3 | tail -n 6)" <"$folder/uncollected.stet"

check no-rules 0 <<'END'
import ops/watchers { Monitor }

fn main() {
  var monitor = Monitor.new([])
  Console.print("{monitor.collect().objects}")
}
END

# What a release has to prove, and how its searches go, depend on which calls the program makes.
lines_for() {
  for call in "$@"; do
    case $call in
      observe) echo '  _ = monitor.observe(monitor.event("meet"), [a, b])' ;;
      send) echo '  _ = monitor.send(rule.name, monitor.event("meet"), [a, b])' ;;
      collect) echo '  _ = monitor.collect()' ;;
      reload) echo '  _ = monitor.reload([rule])' ;;
      preview) echo '  _ = monitor.preview([rule])' ;;
      hold | release) echo "  monitor.$call(a)" ;;
      link | unlink) echo "  monitor.$call(a, b) catch _ {}" ;;
      is_alive) echo '  _ = monitor.is_alive(a)' ;;
      counts) echo '  _ = monitor.object_count() + monitor.watcher_count() + monitor.mark_count()' ;;
    esac
  done
  echo '  Console.print("{a} {b}")'
}

check_calls() {
  lines_for "$@" | main_around >"$folder/calls.stet"
  check "$(echo calls "$@" | tr ' ' -)" '#0 #1' <"$folder/calls.stet"
}

# Each small call by itself, every choice of the four large ones, and then all of them.
small_calls='preview hold release link unlink is_alive counts'
for call in $small_calls; do check_calls $call; done
for observe in '' observe; do
  for send in '' send; do
    for collect in '' collect; do
      for reload in '' reload; do check_calls $observe $send $collect $reload; done
    done
  done
done
check_calls observe send collect reload $small_calls

exit $failed

#!/bin/sh
# A program that imports the package is told of any unproved guard in the calls that are inlined
# into it. This builds one that makes every call, and expects it to be told of none.
set -eu
. test/importing.sh
main_around >"$folder/calls.stet" <<'END'
  monitor.hold(a)
  monitor.link(a, b)
  monitor.release(b)
  _ = monitor.observe(monitor.event("go"), [a])
  Console.print("{monitor.observe(monitor.event("meet"), [a, b])}")
  Console.print("{monitor.send("no meetings", monitor.event("meet"), [a, b])}")
  monitor.unlink(a, b)
  Console.print("{monitor.preview([]).retired} {monitor.reload([rule]).kept}")
  Console.print("{monitor.collect().objects} {monitor.is_alive(b)} {monitor.object_count()}")
  Console.print("{monitor.watcher_count()} {monitor.mark_count()}")
END
new_importer calls <"$folder/calls.stet"
stet check -v >report 2>&1 || { cat report; exit 1; }
if grep 'ops/watchers' report; then exit 1; fi

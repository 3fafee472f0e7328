#!/bin/sh
# Tests the built program, $PROGRAM, with real files and signals. It runs in an empty folder.
set -eu

# wait_for TEST...: waits up to 30 seconds for the test to pass.
wait_for() {
  for _ in $(seq 300); do
    if "$@"; then return; fi
    sleep 0.1
  done
  echo "still not true: $*"
  cat log
  exit 1
}

has_setting() { grep -qsx "$1" out/switch.conf; }

mkdir -p first/a first/b second
ln -s first in
printf 'port 1 vlan 10\nend\n' > in/a/acme.intent
"$PROGRAM" in out --settle 2s --rescan 1s 2> log &
daemon=$!
trap 'kill $daemon 2> /dev/null || true' EXIT
wait_for has_setting 'port 1 vlan 10 acme'

# Bolt asks for Acme's tag, and gets it only once Acme has left.
printf 'port 2 vlan 10\nend\n' > in/b/bolt.intent
wait_for has_setting 'port 2 bolt'
has_setting 'vlan 10 acme'
wait_for grep -qs '^conflict: vlan 10 ' out/reports/acme.txt
wait_for grep -qs '^conflict: vlan 10 ' out/reports/bolt.txt
rm -r in/a
wait_for has_setting 'port 2 vlan 10 bolt'

# Linux doesn't report that the tree's path now leads to another folder.
printf 'port 2 vlan 11\nend\n' > second/bolt.intent
ln -sfn second in
wait_for has_setting 'port 2 vlan 11 bolt'
grep -q 'was moved or removed' log

kill -TERM $daemon
status=0
wait $daemon || status=$?
trap - EXIT
test $status = 143  # This is how the shell reports SIGTERM.

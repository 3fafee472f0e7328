#!/bin/sh
# Tests the built program, $PROGRAM, with real files and signals. It runs in an empty folder.
set -eu

# wait_for TEST...: waits up to 30 seconds for the test to pass.
wait_for() {
  for _ in $(seq 300); do
    if "$@"; then return; fi
    sleep 0.1
  done
  echo "still not true: $*"
  cat log
  exit 1
}

has_setting() { grep -qsx "$1" out/switch.conf; }

mkdir -p in/a in/b
printf 'port 1 vlan 10\nend\n' > in/a/acme.intent
"$PROGRAM" in out --settle 2s 2> log &
daemon=$!
trap 'kill $daemon 2> /dev/null || true' EXIT
wait_for has_setting 'port 1 vlan 10 acme'

# Bolt asks for Acme's tag, and gets it only once Acme has left.
printf 'port 2 vlan 10\nend\n' > in/b/bolt.intent
wait_for has_setting 'port 2 bolt'
has_setting 'vlan 10 acme'
rm -r in/a
wait_for has_setting 'port 2 vlan 10 bolt'

kill -TERM $daemon
status=0
wait $daemon || status=$?
trap - EXIT
test $status = 143  # This is how the shell reports SIGTERM.

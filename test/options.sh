#!/bin/sh
# --keep is from a second to a week. With a good value, the server runs until it's stopped.
expect_exit() {
  timeout --preserve-status 2 "$PROGRAM" --listen "127.0.0.1:$PORT" --keep "$2" >/dev/null 2>&1
  code=$?
  [ "$code" = "$1" ] || { echo "--keep '$2' exited with $code, and not $1"; exit 1; }
}

for seconds in 1 604800; do expect_exit 0 "$seconds"; done
for seconds in 0 -1 604801 1.5 1h ""; do expect_exit 2 "$seconds"; done

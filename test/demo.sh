#!/bin/bash
# Runs the README's session against the built server, with a kill in the middle. The demo client
# has its own SipHash, so this also checks the tags against a second implementation.
set -e
demo="$(dirname "$0")/../demo"
trap 'kill "$pid" 2> /dev/null || true' EXIT

clients="$demo/clients.json"

start_server() {
  : > output
  "$PROGRAM" --listen "127.0.0.1:$PORT" --clients "$clients" "$@" > output &
  pid=$!
  for _ in $(seq 200); do
    if grep -q listening output; then return; fi
    sleep 0.1
  done
  echo "the server didn't start"
  exit 1
}

# Runs the client with the words of $1, and fails unless it prints $2.
expect() {
  printed=$(python3 "$demo/client.py" "127.0.0.1:$PORT" $1)
  [ "$printed" = "$2" ] || { echo "$1 printed: $printed"; exit 1; }
}

start_server --new
expect '9 overdue' 'nothing is overdue'
expect '1 mask 7' 'sequence 1, pending [], masked [7]'
expect '100 post 1 3 5 7' 'accepted'
expect '1 subscribe' 'sequence 2, pending [3, 5], masked [7]'
expect '100 post 1 5' 'accepted'

kill -9 "$pid"
wait "$pid" 2> /dev/null || true
start_server
expect '1 ack 2 3 5' 'sequence 4, pending [5], masked [7]'
expect '1 unmask 7' 'sequence 5, pending [5, 7], masked []'

expect '100 post 2 0' 'accepted'
expect '2 mask 5 7 for 3600' 'sequence 2, pending [0], masked [5, 7]'
expect '2 mask 6 for 3' 'sequence 3, pending [0], masked [5, 6, 7]'
sleep 5
expect '2 subscribe' 'sequence 4, pending [0], masked [5, 7]'
expect '9 overdue' $'subscriber 1, overdue [5, 7]\nsubscriber 2, overdue [0]'
expect '1 overdue' 'nothing is overdue'
[ "$(python3 "$demo/client.py" "127.0.0.1:$PORT" 100 overdue 2>&1)" = forbidden ]
for seconds in 0 86401 1h; do
  printed=$(python3 "$demo/client.py" "127.0.0.1:$PORT" 2 mask 1 for $seconds 2>&1) && exit 1
  [ "$printed" = 'a limit is from 1 to 86400 seconds' ]
done

kill "$pid"
wait "$pid"

# With a fixed address, subscriber 1's notices go there and not to the client.
clients=fixed.json
sed "s/\"id\": 1,/& \"address\": \"127.0.0.1:$((PORT + 1))\",/" "$demo/clients.json" > "$clients"
start_server --data fixed --new
for request in 'mask 5 7 for 3600' 'unmask 6' 'ack 1 3' 'subscribe'; do
  expect "1 $request" 'accepted'
done
expect '2 mask 5 7 for 3600' 'sequence 1, pending [], masked [5, 7]'
kill "$pid"
wait "$pid"

clients="$demo/clients.json"
start_server --data fixed
expect '1 subscribe' 'sequence 1, pending [], masked [5, 7]'
kill "$pid"
wait "$pid"

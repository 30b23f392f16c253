#!/bin/sh
# Checks that the built server keeps what it has saved when it's killed, and that it stops cleanly.
set -e
export EDITOR_NAME=edith EDITOR_PASSWORD='edith password'

start() {
  "$PROGRAM" >>server.log 2>&1 &
  server=$!
  curl -fs --retry 30 --retry-delay 1 --retry-connrefused "$URL/healthz" >/dev/null
}

log_in() {
  curl -fsS "$URL/login" --json "{\"name\": \"$1\", \"password\": \"$1 password\"}" |
    sed 's/.*"token":"\([^"]*\)".*/\1/'
}

# Takes a token and a path, and then any more arguments for curl.
call() {
  token=$1 path=$2
  shift 2
  curl -fsS -H "Authorization: Bearer $token" "$URL$path" "$@"
}

trap 'kill "$server" 2>/dev/null || true' EXIT
start
editor=$(log_in edith)
call "$editor" /testers --json '{"name": "ann", "password": "ann password"}' >/dev/null

kill -9 "$server"
wait "$server" || true
start
test -n "$(log_in ann)"

kill "$server"
wait "$server"

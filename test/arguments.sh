#!/bin/sh
# Runs the built program, PROGRAM, with no terminal, and checks what it says about its arguments.

expect() {
  [ "$1" = "$2" ] || { echo "expected '$2', but got '$1'" >&2; exit 1; }
}

"$PROGRAM" abc </dev/null >output 2>errors
expect $? 2
expect "$(cat errors)" "stolen-egg: SEED has to be an integer (see --help)"
expect "$(cat output)" ""

"$PROGRAM" --help </dev/null >output 2>errors
expect $? 0
expect "$(head -n 1 output)" "usage: stolen-egg [SEED]"

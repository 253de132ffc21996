#!/bin/sh
# Starts the built program, PROGRAM, on a real named pipe that nothing writes to.
set -eux
mkdir games
mkfifo games/ada

status=0
timeout -s KILL 10 "$PROGRAM" games/ada >drawn 2>said </dev/null || status=$?

test "$status" = 1
test "$(cat said)" = "chalk: can't open the game: that isn't an ordinary file"
test ! -s drawn
test -p games/ada
test "$(ls -A games)" = ada

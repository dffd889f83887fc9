#!/bin/sh
# --help names both options, and exits with 0. It ends the program without returning from main, so
# src/main.tests can't run it.
set -e
"$PROGRAM" --help > help.txt
grep -q -e --pace help.txt
grep -q -e --seed help.txt

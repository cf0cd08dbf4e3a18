#!/bin/sh
# Runs a week of samples, 60 million of them, through the built program, $PROGRAM.
set -e
exec "$(dirname "$0")/../test/hours.py" 168

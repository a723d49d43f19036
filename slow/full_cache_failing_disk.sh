#!/bin/sh
# Runs test/failing_disk.py with as many names as the cache holds, which takes a few minutes. Run
# it in an empty folder, with PROGRAM and PORT set.
set -e
NAMES=100000 exec "$(dirname "$0")/../test/failing_disk.py"

#!/bin/sh
# Runs the largest sizes that the server allows, which takes up to seven minutes. Run it in an empty
# folder, with the built program's path in PROGRAM and a free port in PORT.
set -e
exec "$(dirname "$0")/../test/full_size.py" --largest

#!/bin/sh
# Checks that a user can release and run a program that tracks other types of value.
set -eu
. tests/user/project.sh

cp "$package/tests/user/other_types/src/main.stet" src/
release
out/main

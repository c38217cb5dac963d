#!/bin/sh
# Checks that a user can release and run a program that tracks other types of value.
set -eu
. tests/user/project.sh

user_program other_types > src/main.stet
release
out/main

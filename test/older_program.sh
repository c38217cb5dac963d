#!/bin/sh
# Checks that a program from before there were allowances still compiles, and prints the same.
set -eu
. tests/user/project.sh

user_program older_program > src/main.stet
release
expect_output "$package/tests/user/older_program.txt"

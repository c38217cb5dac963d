#!/bin/sh
# Checks README.md's code in a user's project.
set -eu
. tests/user/project.sh

# readme_blocks LANGUAGE prints what the README has in its code blocks of that language.
readme_blocks() {
  awk -v start="\`\`\`$1" '/^```/ { inside = ($0 == start); next } inside' "$package/README.md"
}

# The example prints what the README says.
readme_blocks stet > src/main.stet
readme_blocks text > expected.txt
release
expect_output expected.txt

# It's also the code that tests/user/temperatures.tests calls, apart from blank lines and an opening
# comment.
user_program temperatures | sed -n '/^import/,$p' | diff -B - src/main.stet

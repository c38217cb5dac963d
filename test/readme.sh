#!/bin/sh
# Checks README.md's code in a user's project.
set -eu
. tests/user/project.sh

# readme_blocks LANGUAGE WHICH prints what the README has in its code blocks of that language. WHICH
# is `first` for the first of them, or `rest` for all the others.
readme_blocks() {
  awk -v start="\`\`\`$1" -v which="$2" '
    /^```/ { inside = ($0 == start); count += inside; next }
    inside && which == (count == 1 ? "first" : "rest")
  ' "$package/README.md"
}

# The first example prints what the README says, when it's run as the README says.
readme_blocks stet first > src/main.stet
stet run src/main.stet > printed.txt
readme_blocks text first | diff - printed.txt

# The rest of the code is one program, which also prints what the README says.
readme_blocks stet rest > src/main.stet
readme_blocks text rest > expected.txt
release
expect_output expected.txt

# It's also the code that tests/user/temperatures.tests calls, apart from blank lines and an opening
# comment.
user_program temperatures | sed -n '/^import/,$p' | diff -B - src/main.stet

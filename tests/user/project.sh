# The scripts in test/ source this to use the package as a user does. It leaves them in a new project
# that has added the package, and removes that project when they end.

package=$PWD
project=$(mktemp -d)
trap 'rm -rf "$project"' EXIT
cd "$project"
stet new . tool empty
stet add "$package" local/extremes

# user_program NAME prints one of this folder's programs, with the import that a user would write.
user_program() {
  sed 's|^import extremes |import local/extremes |' "$package/tests/user/$1.stet"
}

# release builds src/main.stet as out/main. These programs have no claims, so their releases must
# have none to prove. Any that the package left to them, as a `proved require` does, would stop each
# user whose type it can't be proved for.
release() {
  stet release > released.txt 2>&1 || { cat released.txt >&2; exit 1; }
  if grep -E '[0-9]+ claims?' released.txt >&2; then
    echo "the package leaves claims for its users to prove" >&2
    exit 1
  fi
}

# expect_output FILE runs out/main, which has to succeed and to print what FILE holds.
expect_output() {
  out/main > printed.txt
  diff "$1" printed.txt
}

# The other scripts begin by sourcing this. It moves to a new, empty program that has added the
# package, and removes that when the script ends. It has no #! line, so it isn't run as a test.
set -eu

package=$PWD
program=$(mktemp -d)
trap 'rm -rf "$program"' EXIT
cd "$program"

stet new . tool empty
stet add "$package" games/shufflebag

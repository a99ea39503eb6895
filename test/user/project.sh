# For scripts that try the package as a user would. An importer proves the package's claims again,
# by stricter rules and without proofs/found/, so the package's own checks say nothing about that.
set -eu

package=$PWD
package_name=$(sed -n 's/.*`stet add DIR \([^`]*\)`.*/\1/p' README.md)
folder=$(mktemp -d)
trap 'rm -rf "$folder"' EXIT

# released_prints NAME OUTPUT < PROGRAM
# Makes a new project of the program, adds the package as README.md says, and proves and releases
# it. The released program has to print OUTPUT.
released_prints() (
  echo "trying $1"
  cd "$folder"
  stet new "$1" tool empty < /dev/null > /dev/null
  cd "$1"
  cat > src/main.stet
  stet add "$package" "$package_name"
  stet prove
  stet release
  out/main > "$folder/printed"
  printf '%s\n' "$2" | diff - "$folder/printed"
)

# A script reads this from the package's top, and is left in an empty program that has added the
# package. `$package` is the package's folder.
set -eu

package=$PWD
app=$(mktemp -d)
trap 'rm -rf "$app"' EXIT
cd "$app"

stet new . tool empty
stet add "$package" local/guardbits
rm -f src/main.tests

# Prints the code of README.md's example with this number, counting from 1.
readme_example() {
  awk -v wanted="$1" '/^```/ { on = /stet/ && ++seen == wanted; next } on' "$package/README.md"
}

# A script reads this from the package's top, and is left in an empty program that has added the
# package. `$package` is the package's folder.
set -eu

package=$PWD
app=$(mktemp -d)
trap 'rm -rf "$app"' EXIT
cd "$app"

stet new . tool empty
stet add "$package" local/guardbits
rm -f src/main.tests

# The numbers of README.md's examples.
readme_examples=$(seq "$(grep -c '^```stet' "$package/README.md")")

# Prints the code of README.md's example with this number, counting from 1.
readme_example() {
  awk -v wanted="$1" '/^```/ { on = /stet/ && ++seen == wanted; next } on' "$package/README.md"
}

# Prints the files that declare the package's public calls and types.
public_source() {
  cat "$package/guardbits.stet" "$package/reports.stet" "$package/core/selection.stet"
}

#!/bin/sh
# Adds this package to a new project, as README.md says to, and runs README.md's example there.
# Some mistakes, such as an import that starts with /, only show once the package is installed.
set -eu

package=$(pwd)
work=$(mktemp -d)
trap 'rm -rf "$work"' EXIT

# Prints README.md's first code block in the given language.
readme_block() {
  awk -v fence='```'"$1" '
    is_inside && $0 == "```" { exit }
    is_inside { print }
    $0 == fence { is_inside = 1 }
  ' "$package/README.md"
}

cd "$work"
stet new reader tool empty
cd reader
stet add "$package" trees/treecut
rm -f src/*
readme_block stet > src/main.stet
readme_block text > ../expected
test -s ../expected

stet run src/main.stet > ../printed
diff ../expected ../printed

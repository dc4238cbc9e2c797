#!/bin/sh
# Adds this package to a new project, as README.md says to, and runs README.md's examples there.
# Some mistakes, such as an import that starts with /, only show once the package is installed.
set -eu

package=$(pwd)
work=$(mktemp -d)
trap 'rm -rf "$work"' EXIT

# Prints one of README.md's code blocks, given its language and which of those it is, from 1.
readme_block() {
  awk -v fence='```'"$1" -v wanted="$2" '
    is_inside && $0 == "```" { exit }
    is_inside { print }
    $0 == fence && ++seen == wanted { is_inside = 1 }
  ' "$package/README.md"
}

cd "$work"
stet new reader tool empty
cd reader
stet add "$package" trees/treecut
rm -f src/*
for example in 1 2 3; do
  readme_block stet $example > src/main.stet
  readme_block text $example > ../expected
  test -s ../expected

  stet run src/main.stet > ../printed
  diff ../expected ../printed
done

#!/bin/sh
# Runs the README's examples in a new project that imports this package. With --prove, it then proves
# that project too.
set -eu

package=$PWD
scratch=$(mktemp -d)
trap 'rm -rf "$scratch"' EXIT

# Prints the README's blocks in language $1 whose number, n, meets the condition $2.
readme_blocks() {
  awk -v fence="\`\`\`$1" "/^\`\`\`/ { inside = \$0 == fence; n += inside; next } inside && $2" \
    "$package/README.md"
}

expect_output_of() {
  readme_blocks text "$1" > ../expected
  stet run src/main.stet > ../printed
  diff ../expected ../printed
}

stet new "$scratch/user" tool empty > /dev/null
cd "$scratch/user"
stet add "$package" local/troubleshoot
rm -f src/main.tests

# The first example is a whole program.
readme_blocks stet 'n == 1' > src/main.stet
expect_output_of 'n == 1'

# The others continue its main.
{
  readme_blocks stet 'n == 1' | sed '$d'
  readme_blocks stet 'n > 1' | sed 's/^/  /'
  echo '}'
} > src/main.stet
expect_output_of 'n >= 1'

if [ "${1:-}" = --prove ]; then stet prove --fresh; fi

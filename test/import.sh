#!/bin/sh
# Runs and proves the README's example in a new project that imports this package. Such a project
# searches for the package's proofs again, without proofs/found, so one that only just passes here
# can fail there.
set -eu

package=$PWD
scratch=$(mktemp -d)
trap 'rm -rf "$scratch"' EXIT

readme_block() { sed -n "/^\`\`\`$1\$/,/^\`\`\`/p" "$package/README.md" | sed '1d;$d'; }

stet new "$scratch/user" tool empty > /dev/null
cd "$scratch/user"
stet add "$package" local/troubleshoot
rm -f src/main.tests
readme_block stet > src/main.stet
readme_block text > ../expected

stet run src/main.stet > ../printed
diff ../expected ../printed
stet prove --fresh

#!/bin/sh
# Proves a project that imports this package, which takes a few minutes. Such a project searches for
# the package's proofs again, without proofs/found, so one that only just passes here can fail there.
# Run it from the package's folder after changing a claim or a proof.
exec sh test/readme.sh --prove

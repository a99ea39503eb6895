#!/bin/sh
# Runs the releases in test/ with no proofs left over from earlier versions of the package, as for a
# new user. Run it from the package's folder.
. test/user/project.sh

STET_CACHE="$folder/readme" test/readme.sh
STET_CACHE="$folder/calls" test/release_calls.sh

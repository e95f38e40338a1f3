#!/bin/sh
# Builds the library for C, and runs the programs in hosts/c. It runs in the package's folder.
set -eu

stet build --lib c pumps.stet -o dist/c

compile() {
  cc -O2 -Wall -Wextra -Werror -iquote dist/c "hosts/c/$1.c" dist/c/libpumps.a -pthread -o "dist/$1"
}

compile test_api
dist/test_api

compile daemon
dist/daemon > dist/daemon.out 2>&1
diff hosts/c/daemon.expected dist/daemon.out

compile test_large
dist/test_large

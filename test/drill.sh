#!/bin/sh
# Other tests run a lane at a time and on one core. This runs the built vector code, on one core and
# on two, and compares a digest of every answer with a recorded one.
set -eu
folder=$(mktemp -d)
trap 'rm -rf "$folder"' EXIT

# Each line is the number of different frames, the noise in counts, and the digest.
check() {
  while read -r frames noise expected; do
    digest=$(STET_CORES=$1 "$folder/drill" digest "$frames" "$noise")
    if [ "$digest" != "$expected" ]; then
      echo "on $1 cores, with noise of $noise, the digest is $digest and not $expected" >&2
      exit 1
    fi
  done <<END
20 12 8441786081537695872
7 60 4138585632519882443
END
}

stet build bench/drill/main.stet -o "$folder/drill"
check 1
check 2
stet build bench/drill/main.stet --no-avx512 -o "$folder/drill"
check 2

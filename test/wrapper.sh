#!/bin/sh
# A wrapper for another language can pass on the package's refusals. It's built in a project of its
# own that adds the package, since a wrapper in this project may use types that a user's can't.
set -eu

root=$PWD
work=$(mktemp -d)
trap 'rm -rf "$work"' EXIT

# The other scripts write in tmp/ as this one runs, so it adds a copy of just the sources.
mkdir "$work/package" "$work/user"
cp -R ./*.stet src proofs "$work/package"
cd "$work/user"
cp "$root/package.stet" .
stet add ../package local/bestroute
cp "$root/test/wrapper/tolls.stet.in" tolls.stet

for language in python rust go swift kotlin c js wasm; do
  stet build --lib "$language" tolls.stet -o "../$language"
done

python3 -m zipfile -e ../python/*.whl ../installed
PYTHONPATH=../installed python3 "$root/test/wrapper/caller.py"

#!/bin/sh
# A wrapper for another language can pass on the package's refusals. It's built in a project of its
# own that adds the package, since a wrapper in this project may use types that a user's can't.
set -eu

. test/user_project.sh
cp "$root/test/wrapper/tolls.stet.in" tolls.stet

for language in python rust go swift kotlin c js wasm; do
  stet build --lib "$language" tolls.stet -o "../$language"
done

python3 -m zipfile -e ../python/*.whl ../installed
PYTHONPATH=../installed python3 "$root/test/wrapper/caller.py"

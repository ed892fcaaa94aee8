#!/bin/sh
# Each program in README.md prints the text that follows it there. They run in a project of their
# own that adds the package, as a new user's would.
set -eu

. test/user_project.sh

awk '
  $0 == "```stet" { count += 1; file = "example_" count ".stet"; next }
  $0 == "```text" { file = "example_" count ".txt"; next }
  $0 == "```" { file = "" }
  file != "" { print > file }
' "$root/README.md"

for program in example_*.stet; do
  stet run "$program" > ../printed.txt
  diff "${program%.stet}.txt" ../printed.txt
done

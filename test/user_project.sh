# Scripts source this. It makes a project that adds the package, as a user's would, and goes into
# it. $root is then the package's own folder.
root=$PWD
work=$(mktemp -d)
trap 'rm -rf "$work"' EXIT

# The other scripts write in tmp/ as this one runs, so it adds a copy of just the sources.
mkdir "$work/package" "$work/user"
cp -R ./*.stet src proofs "$work/package"
cd "$work/user"
cp "$root/package.stet" .
stet add ../package local/bestroute

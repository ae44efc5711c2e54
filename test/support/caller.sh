# Makes a temporary project that has added the package as a user would, and goes into it. A script
# reads this with `.` from the package's top, whose path it can then find in $package.

package=$PWD
project=$(mktemp -d)
trap 'rm -rf "$project"' EXIT
cd "$project"
cp "$package/package.stet" .
mkdir src
echo 'fn main() {}' > src/main.stet
stet add "$package" local/reconcile

# Not a test, but the setup of those that use the package as a user does. Source it from the
# project's top. It leaves the shell in a new program that has added the package, and that's removed
# on exit. $package is the project's folder, and the script goes on to write src/main.stet.
package=$PWD
folder=$(mktemp -d)
trap 'rm -rf "$folder"' EXIT
stet new "$folder/user" tool empty
cd "$folder/user"
stet add "$package" libs/myers
rm -f src/*.tests

# Goes to a new project that imports the package, and has README.md's code as its src/main.stet.
package=$PWD
folder=$(mktemp -d)
trap 'rm -rf "$folder"' EXIT

stet new "$folder/user" tool empty
cd "$folder/user"
rm -f src/main.tests
stet add "$package" acme/modes
sed -n '/^```stet$/,/^```$/p' "$package/README.md" | grep -v '^```' > src/main.stet

# Prints one of the package's own files, with the import that a user would write.
as_importer() { sed 's|^import modes|import acme/modes|' "$package/$1"; }

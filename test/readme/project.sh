# Goes to a new project that's made by README.md's commands, with its heat pump as src/main.stet.
package=$PWD
folder=$(mktemp -d)
trap 'rm -rf "$folder"' EXIT

# README.md has two programs. These print one's blocks of a given kind: sh, stet or text.
first_example() { sed '/^## A whole heat pump$/,$d' "$package/README.md" | blocks "$1"; }
heat_pump() { sed '1,/^## A whole heat pump$/d' "$package/README.md" | blocks "$1"; }
blocks() { sed -n '/^```'"$1"'$/,/^```$/p' | grep -v '^```'; }

# Prints one of the package's own files, with the import that a user would write.
as_importer() { sed 's|^import modes|import acme/modes|' "$package/$1"; }

cd "$folder"
first_example sh | sed 's|PATH/TO/THIS/FOLDER|"$package"|' > commands.sh
. ./commands.sh
heat_pump stet > src/main.stet

# Each script includes this first. It moves from the project's folder to an empty one.
set -eu

project=$PWD
scratch=$(mktemp -d)
trap 'rm -rf "$scratch"' EXIT
cd "$scratch"

# What the scripts that stand in for a user have in common. They start in the package's folder.

package=$PWD
scratch=$(mktemp -d)
trap 'rm -rf "$scratch"' EXIT

# Makes a new tool project outside the package, adds the package as README.md says, and releases
# the program on standard input. It sets $project, where tmp/main is the ordinary build and out/main
# is the release. A second argument is a folder to copy as the project's saved/.
release() {
  project=$scratch/$1
  stet new "$project" tool < /dev/null
  rm -r "$project"/src/* "$project"/test
  if [ $# -gt 1 ]; then cp -R "$2" "$project/saved"; fi
  sed 's|^import sparse|import local/sparse|' > "$project/src/main.stet"
  (cd "$project" && stet add "$package" local/sparse && stet build && stet release)
}

# Checks that both builds print the text on standard input.
both_print() {
  cat > "$scratch/expected"
  for program in tmp/main out/main; do
    "$project/$program" "$@" > "$scratch/printed"
    diff "$scratch/expected" "$scratch/printed"
  done
}

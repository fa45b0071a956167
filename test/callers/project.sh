# Sourced by the scripts that release a caller, from the package's top folder.
#
# A caller's release proves some of the package's claims again, without proofs/found/, and its
# search isn't the same as ours. So only a separate project shows that it works, and only with
# `--fresh`, since the cache would lend it proofs that a user doesn't have.
package=$PWD
projects=$(mktemp -d)
trap 'rm -rf "$projects"' EXIT

# Makes the project $1 from the starter $2, adds the package as README.md says, and goes there.
new_caller() {
  mkdir "$projects/$1"
  cd "$projects/$1"
  stet new . "$2" empty
  stet add "$package" local/pausable
}

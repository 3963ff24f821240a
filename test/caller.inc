# For scripts that try the package as its users do, from a new project that has added it. A caller
# proves again just those of the package's claims that its own calls need. So its proof can fail
# where the package's passes, and no program inside the package shows that.

caller=$(mktemp -d)
trap 'rm -rf "$caller"' EXIT

package=$PWD
stet new "$caller" tool empty > /dev/null
(cd "$caller" && stet add "$package" stamps/lanczos > /dev/null)

# Takes a program's source, and what it has to print once it's been proved and released.
expect_released() (
  cd "$caller"
  rm -rf out proofs
  printf '%s\n' "$1" > src/main.stet
  stet prove && stet release && found=$(out/main) && echo "$found" && test "$found" = "$2"
)

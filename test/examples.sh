# The scripts that run README.md's examples read this file with `.`, from the package's folder. It
# has no #! line, so it isn't run as a test itself.

readme=$PWD/README.md

# read_example N PROGRAM EXPECTED
# Writes the Nth example to the file PROGRAM, and what it should print to the file EXPECTED. A
# comment after a call shows what that call prints.
read_example() {
  awk -v n="$1" '/^```/ { inside = /stet/ && ++seen == n; next } inside' "$readme" > "$2"
  sed -n 's|.*Console\.print(.*)  // ||p' "$2" > "$3"
  if [ ! -s "$3" ]; then
    echo "README.md has no example $1 that shows what it prints" >&2
    exit 1
  fi
}

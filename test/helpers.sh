# What the scripts share. This has no #! line, so it isn't run by itself.
set -e

# Runs a function in an empty folder of its own, so that no check depends on another's files.
check() {
  mkdir "$1"
  (cd "$1"; "$1")
  rm -r "$1"
}

# Runs the built program with the rest of the arguments.
expect_exit() {
  expected=$1
  shift
  code=0
  "$PROGRAM" "$@" > printed 2>&1 || code=$?
  if [ "$code" != "$expected" ]; then
    echo "${PWD##*/}: $*: expected exit code $expected, but got $code: $(cat printed)"
    exit 1
  fi
}

expect_printed() {
  grep -qF -- "$1" printed || { echo "${PWD##*/}: expected '$1', but got: $(cat printed)"; exit 1; }
}

# Makes a firmware with a boot loader of 1 MiB, and a root of this size that's listed in this way.
make_firmware() {
  mkdir firmware
  printf 'boot boot.bin at 0\nroot root.bin %s\n' "$2" > firmware/sections.txt
  yes abc | head -c 1048576 > firmware/boot.bin
  seq 30000000 | head -c "$1" > firmware/root.bin
}

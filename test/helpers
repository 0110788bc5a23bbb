# Helpers for the scripts, whose runs have too many photons for the tests in src.

# `expect CODE ARGUMENT...` runs the program, which has to exit so and print what's on standard input.
expect() {
  wanted=$1 code=0
  shift
  "$PROGRAM" "$@" > out || code=$?
  diff - out
  test "$code" = "$wanted"
}

# `vary FILE FIELD=VALUE...` prints that design with a new number or string in the first field of
# each name. It fails if the design has no such field.
vary() {
  varied=$(cat "$1")
  shift
  for change; do
    field="\"${change%%=*}\": "
    printf '%s\n' "$varied" | grep -q "$field" || return 1
    varied=$(printf '%s\n' "$varied" | sed "1,/$field/s/$field[^,}]*/$field${change#*=}/")
  done
  printf '%s\n' "$varied"
}

# A helper for scripts whose runs have too many photons for src/main.tests.

# `expect CODE ARGUMENT...` runs the program, which has to exit so and print what's on standard input.
expect() {
  wanted=$1 code=0
  shift
  "$PROGRAM" "$@" > out || code=$?
  diff - out
  test "$code" = "$wanted"
}

#!/bin/sh
# Runs the built program, $PROGRAM, on samples that Python's wave module writes and reads back.
set -e

mkdir story
python3 - <<'END'
import wave
for name, frame in ("hello", b"hi"), ("sannu", b"SA"):
    with wave.open(f"story/{name}.wav", "wb") as sample:
        sample.setparams((1, 2, 8000, 0, "NONE", ""))
        sample.writeframes(frame * 4000)
END
cat > story/book.txt <<'END'
languages English Hausa
page 1
  sentence
    sample English hello.wav
      0 500 Hello
    sample Hausa sannu.wav
      100 400 Sannu
END
printf '0 turn 1\n600 language Hausa\n' > turns.txt

# A sample is stored once by whatever name, and another file is stored too, even if it's a copy.
sound_needed_with() {
  printf 'languages a b\npage 1\nsentence\nsample a hello.wav\nsample b %s\n' "$1" > story/book.txt
  echo '0 turn 1' | "$PROGRAM" story /dev/stdin --sound out.wav 2>&1 > /dev/null | cut -d ' ' -f 4
}
mkdir story/copy
cp story/hello.wav story/copy
ln -s hello.wav story/again.wav
ln -s . story/here
for name in hello.wav ./hello.wav .//hello.wav "$PWD/story/hello.wav" again.wav here/hello.wav; do
  test "$(sound_needed_with "$name")" = 8,000
done
test "$(sound_needed_with copy/hello.wav)" = 16,000

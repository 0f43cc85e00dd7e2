#!/bin/sh
# Runs the built program, $PROGRAM, on samples that Python's wave module writes and reads back.
set -e

mkdir story
python3 - <<'END'
import wave
for name, frame in ("hello", b"hi"), ("sannu", b"SA"):
    with wave.open(f"story/{name}.wav", "wb") as sample:
        sample.setparams((1, 2, 8000, 0, "NONE", ""))
        sample.writeframes(frame * 4000)
END
cat > story/book.txt <<'END'
languages English Hausa
page 1
  sentence
    sample English hello.wav
      0 500 Hello
    sample Hausa sannu.wav
      100 400 Sannu
END
printf '0 turn 1\n600 language Hausa\n' > turns.txt

"$PROGRAM" story turns.txt --sound out.wav > timeline.tsv
tr '\t' ' ' < timeline.tsv > spaced
diff - spaced <<'END'
on_ms off_ms on_frame off_frame page sentence word language text
399 600 3192 4800 1 1 1 English Hello
700 1000 5600 8000 1 1 1 Hausa Sannu
END
python3 - <<'END'
import wave
with wave.open("out.wav") as sound:
    assert sound.getparams()[:4] == (1, 2, 8000, 8800)
    assert sound.readframes(8800) == b"\0\0" * 3192 + b"hi" * 1608 + b"SA" * 4000
END

# A link to a sample, of either kind, is still that sample.
ln -s story/hello.wav link.wav
ln story/sannu.wav hard.wav
for sound in link.wav hard.wav; do
  code=0
  "$PROGRAM" story turns.txt --sound "$sound" 2> error || code=$?
  test "$code" = 2
  grep -q 'which is an input' error
done

# A sample is stored once by whatever name, and another file is stored too, even if it's a copy.
sound_needed_with() {
  printf 'languages a b\npage 1\nsentence\nsample a hello.wav\nsample b %s\n' "$1" > story/book.txt
  echo '0 turn 1' | "$PROGRAM" story /dev/stdin --sound out.wav 2>&1 > /dev/null | cut -d ' ' -f 4
}
mkdir story/copy
cp story/hello.wav story/copy
ln -s hello.wav story/again.wav
ln -s . story/here
for name in hello.wav ./hello.wav .//hello.wav "$PWD/story/hello.wav" again.wav here/hello.wav; do
  test "$(sound_needed_with "$name")" = 8,000
done
test "$(sound_needed_with copy/hello.wav)" = 16,000

# A timeline that's sent to the sound's own file would be lost.
code=0
"$PROGRAM" story turns.txt --sound both > both 2> error || code=$?
test "$code" = 2
echo 'talking-book: the timeline would be lost, as it goes to the --sound file' | diff - error

# So would the messages.
printf '0 turn 1\n5 touch 1 1 1 a\n' > turns.txt
printf 'languages a b\npage 1\nsentence\nsample a hello.wav\n0 5 Hi\nsample b sannu.wav\n' > story/book.txt
code=0
"$PROGRAM" story turns.txt --sound both 2> both > timeline.tsv || code=$?
test "$code" = 2
test ! -s timeline.tsv
echo 'talking-book: the messages would be lost, as they go to the --sound file' | diff - both

# A run that's too long for a WAV file is refused, and the old sound is kept. At this rate, a file
# only holds a second.
python3 - <<'END'
import wave
with wave.open("story/click.wav", "wb") as sample:
    sample.setparams((1, 1, 0xffffffff, 0, "NONE", ""))
    sample.writeframes(b"cc")
END
printf 'languages a b\npage 1\nsentence\nsample a click.wav\nsample b click.wav\n' > story/book.txt
echo '0 turn 1' > turns.txt
echo 'an earlier run' > out.wav
code=0
"$PROGRAM" story turns.txt --sound out.wav --settle 2000 > timeline.tsv 2> error || code=$?
test "$code" = 1
test ! -s timeline.tsv
echo 'talking-book: the narration lasts longer than a WAV file can' | diff - error
echo 'an earlier run' | diff - out.wav

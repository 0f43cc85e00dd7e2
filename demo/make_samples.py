"""Writes a stand-in for each sample that book.txt names, unless the file is there already.

There's no voice in them. Each syllable is a beat, as on a talking drum, and its pitch follows the
word's tone marks.
"""
import math
import re
import struct
import unicodedata
import wave
from pathlib import Path

RATE = 8000
PAUSE_MS = 300
MID_HZ = {"English": 220, "Yoruba": 330}
TONES = {"\N{COMBINING GRAVE ACCENT}": 0.8, "\N{COMBINING ACUTE ACCENT}": 1.25}


def read_samples(book):
    samples = []
    for line in book.read_text(encoding="utf-8").splitlines():
        parts = line.strip().split(maxsplit=2)
        if parts[:1] == ["sample"]:
            samples.append((parts[1], book.parent / parts[2], []))
        elif parts and parts[0].isdigit():
            samples[-1][2].append((int(parts[0]), int(parts[1]), parts[2]))
    return samples


def tones_of(word):
    letters = unicodedata.normalize("NFD", word.lower())
    syllables = re.findall("[aeiou]+\u0323?[\u0300\u0301]?|n[\u0300\u0301]", letters)
    return [TONES.get(syllable[-1], 1.0) for syllable in syllables] or [1.0]


def beat(hertz, frames):
    for frame in range(frames):
        loudness = min(frame / 40, 1) * (1 - frame / frames)
        angle = math.tau * hertz * frame / RATE
        yield round(12000 * loudness * (math.sin(angle) + 0.4 * math.sin(2 * angle)))


def drum(language, words):
    sound = []
    for start_ms, end_ms, word in words:
        sound += [0] * (start_ms * RATE // 1000 - len(sound))
        tones = tones_of(word)
        for tone in tones:
            sound += beat(MID_HZ[language] * tone, (end_ms - start_ms) * RATE // 1000 // len(tones))
    return sound + [0] * (PAUSE_MS * RATE // 1000)


for language, path, words in read_samples(Path(__file__).parent / "book.txt"):
    if path.exists():
        continue
    path.parent.mkdir(exist_ok=True)
    sound = drum(language, words)
    with wave.open(str(path), "wb") as sample:
        sample.setparams((1, 2, RATE, 0, "NONE", ""))
        sample.writeframes(struct.pack(f"<{len(sound)}h", *sound))

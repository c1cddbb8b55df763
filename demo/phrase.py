#!/usr/bin/env python3
"""Prints the samples of a short phrase on a made-up fiddle, at 44,100 a second.

The fiddle's A is 436 Hz, and its player likes a high C and a low F sharp.
With a number as its argument, it plays the phrase that many times.
"""
import math
import sys

RATE = 44100
A_HZ = 436
HARMONICS = [1.0, 0.7, 0.5, 0.3, 0.25, 0.15]

# Each is semitones above the open A, or None for a rest, and milliseconds.
PHRASE = [
    (None, 100),
    (0, 260),
    (2, 130), (5, 30), (2, 110), (0, 30), (2, 110),  # a roll on B
    (3.35, 130),
    (7, 130),
    (12, 30), (8.8, 260),  # a cut on F sharp
    (7, 400),
    (None, 100),
]


def samples():
    phase = 0.0
    for semitones, ms in PHRASE:
        for _ in range(ms * RATE // 1000):
            if semitones is None:
                yield 0
                continue
            phase += 2 * math.pi * A_HZ * 2 ** (semitones / 12) / RATE
            yield round(8000 * sum(h * math.sin(n * phase) for n, h in enumerate(HARMONICS, 1)))


text = "".join(f"{sample}\n" for sample in samples())
for _ in range(int(sys.argv[1]) if len(sys.argv) > 1 else 1):
    sys.stdout.write(text)

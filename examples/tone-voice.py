#!/usr/bin/env python3
"""A slow pretend voice that hums a note for each letter. Usage: tone-voice.py RATE SPEED"""
import math
import struct
import sys
import time

rate, speed = map(int, sys.argv[1:])
length = rate * 15 // speed
time.sleep(1.5)
for letter in input():
    pitch = 220 * 2 ** (ord(letter) % 12 / 12)
    for at in range(length):
        level = math.sin(math.pi * at / length) * math.sin(math.tau * pitch * at / rate)
        sys.stdout.buffer.write(struct.pack("<h", round(8000 * level)))

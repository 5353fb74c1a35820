#!/usr/bin/env python3
"""A player that confirms samples once ALSA says they've been played. Usage: alsa-player.py RATE

ALSA_DEVICE chooses the device. "null" needs no sound card, and discards sound at once.
"""
import collections
import ctypes
import os
import select
import sys

PLAYBACK, S16_LE, INTERLEAVED, LATENCY_MICROSECONDS = 0, 2, 3, 80_000

alsa = ctypes.CDLL("libasound.so.2")
alsa.snd_strerror.restype = ctypes.c_char_p
device = ctypes.c_void_p()


def check(result):
    if result < 0:
        sys.exit(f"alsa-player: {alsa.snd_strerror(result).decode()}")


def write(sound):
    while sound:
        count = alsa.snd_pcm_writei(device, sound, ctypes.c_ulong(len(sound) // 2))
        if count < 0:
            check(alsa.snd_pcm_recover(device, count, True))
        else:
            sound = sound[2 * count:]


rate = int(sys.argv[1])
name = os.environ.get("ALSA_DEVICE", "default")
check(alsa.snd_pcm_open(ctypes.byref(device), name.encode(), PLAYBACK, 0))
check(alsa.snd_pcm_set_params(device, S16_LE, INTERLEAVED, 1, rate, True, LATENCY_MICROSECONDS))

block = rate // 100
pending, has_input, received, written = b"", True, 0, 0
unconfirmed = collections.deque()  # Pairs of a place in the device's stream and the count there.
while has_input or unconfirmed:
    while has_input and len(pending) < 2 * block and select.select([0], [], [], 0.002)[0]:
        piece = os.read(0, 2 * block - len(pending))
        pending, has_input = pending + piece, bool(piece)

    # Silence fills the gaps, or the device could hold back the end of a cue to wait for more.
    count = len(pending) // 2
    write(pending[:2 * count].ljust(2 * block, b"\0"))
    pending, received, written = pending[2 * count:], received + count, written + block
    if count:
        unconfirmed.append((written, received))

    delay = ctypes.c_long()
    if alsa.snd_pcm_delay(device, ctypes.byref(delay)) == 0:
        while unconfirmed and unconfirmed[0][0] <= written - delay.value:
            print(unconfirmed.popleft()[1], flush=True)

check(alsa.snd_pcm_close(device))

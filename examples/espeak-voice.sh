#!/bin/bash
# A voice that uses espeak-ng and sox. Usage: espeak-voice.sh RATE SPEED < text > samples
set -e -o pipefail

espeak-ng --stdin --stdout -s $((150 * $2 / 100)) |
  sox -V1 -t wav - -t raw -r "$1" -e signed -b 16 -c 1 -L -

#!/bin/sh
exec python3 "$(dirname "$0")/full_output.py" --restart

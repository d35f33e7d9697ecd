#!/bin/sh
exec python3 "$(dirname "$0")/stdout_full.py" --restart

#!/usr/bin/env python3
# An export loses nine tenths of a large catalog. It's previewed, held and mostly mended, and what's
# left is approved. RECORDINGS can make the catalog larger.
import os

from fakes import start_distributors
from helpers import COUNTRIES, Worker, output_of, recording, write_licenses

RECORDINGS = int(os.environ.get("RECORDINGS", 5000))
KEPT = RECORDINGS // 10


def wait_for_holds(recordings):
    worker.wait_until(lambda: output_of("status").count("\nheld ") == 2 * recordings * len(COUNTRIES))


distributors = start_distributors()
write_licenses(RECORDINGS, COUNTRIES, expired=0)
with Worker() as worker:
    worker.wait_until(lambda: output_of("status").count(f" {RECORDINGS * len(COUNTRIES)} on sale") == 2)
    write_licenses(KEPT, COUNTRIES, expired=0)
    assert output_of("preview", "--licenses", "licenses.json", "--until", "9999-12-31") == "".join(
        f"now {name}: hold {recording(number)} in {' '.join(COUNTRIES)}\n"
        for name in "ab"
        for number in range(KEPT, RECORDINGS)
    )
    wait_for_holds(RECORDINGS - KEPT)

    write_licenses(RECORDINGS - 1, COUNTRIES, expired=0)
    wait_for_holds(1)
    assert not any(each.notices for each in distributors)

    assert output_of("approve", "--code", output_of("status").split()[-1]) == ""
    last = {(recording(RECORDINGS - 1), country) for country in COUNTRIES}
    worker.wait_until(lambda: all(each.withdrawn == last for each in distributors))
    assert all(len(each.notices) == len(COUNTRIES) for each in distributors)

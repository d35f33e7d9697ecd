#!/usr/bin/env python3
# An export loses nine tenths of a large catalog. It's previewed, held and mostly mended, and what's
# left is approved. RECORDINGS can make the catalog larger.
import os
import subprocess

from fakes import PORT, PROGRAM, Distributor, recording, start, wait_until, write_licenses

RECORDINGS = int(os.environ.get("RECORDINGS", 5000))
KEPT = RECORDINGS // 10
COUNTRIES = "AR AT AU BE BR CA CH DE DK ES FI FR GB IE IT JP MX NL SE US".split()


def command(*words):
    return subprocess.check_output([PROGRAM, *words, "--state", "state"], text=True)


def wait_for_holds(recordings):
    wait_until(worker, lambda: command("status").count("\nheld ") == 2 * recordings * len(COUNTRIES))


distributors = [Distributor(PORT), Distributor(PORT + 1)]
write_licenses(RECORDINGS, COUNTRIES, expired=0)
command("init")
worker = start()
try:
    wait_until(worker, lambda: command("status").count(f" {RECORDINGS * len(COUNTRIES)} on sale") == 2)
    write_licenses(KEPT, COUNTRIES, expired=0)
    assert command("preview", "--licenses", "licenses.json", "--until", "9999-12-31") == "".join(
        f"now {name}: hold {recording(number)} in {' '.join(COUNTRIES)}\n"
        for name in "ab"
        for number in range(KEPT, RECORDINGS)
    )
    wait_for_holds(RECORDINGS - KEPT)

    write_licenses(RECORDINGS - 1, COUNTRIES, expired=0)
    wait_for_holds(1)
    assert not any(each.notices for each in distributors)

    assert command("approve", "--code", command("status").split()[-1]) == ""
    last = {(recording(RECORDINGS - 1), country) for country in COUNTRIES}
    wait_until(worker, lambda: all(each.withdrawn == last for each in distributors))
    assert all(len(each.notices) == len(COUNTRIES) for each in distributors)
finally:
    worker.kill()

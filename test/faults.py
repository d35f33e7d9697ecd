#!/usr/bin/env python3
# A large export has a faulty license for every listing, apart from those of one expired recording.
# RECORDINGS can make the catalog larger.
import json
import os

from fakes import start_distributors
from helpers import COUNTRIES, Worker, command, license, output_of, recording, write_licenses

RECORDINGS = int(os.environ.get("RECORDINGS", 5000))


def wait_for_status(counts):
    worker.wait_until(lambda: output_of("status") == f"a: {counts}\nb: {counts}\n")


faulty = [license(number, [code], "31/12/9999") for number in range(1, RECORDINGS) for code in COUNTRIES]
described = [f"faulty licenses[{at}], {each['recording']}: \"31/12/9999\" isn't a date" for at, each in enumerate(faulty)]

distributors = start_distributors()
write_licenses(RECORDINGS, COUNTRIES, expired=0)
with Worker() as worker:
    wait_for_status(f"{RECORDINGS * len(COUNTRIES)} on sale, 0 withdrawn, 0 open")
    with open("licenses.new", "w") as file:
        json.dump({"licenses": faulty + [license(0, COUNTRIES, "2000-12-31")]}, file)

    preview = command("preview", "--licenses", "licenses.new", "--until", "9999-12-31")
    assert preview.returncode == 1 and preview.stderr.splitlines() == described
    assert preview.stdout == "".join(f"now {name}: withdraw {recording(0)} in {' '.join(COUNTRIES)}\n" for name in "ab")

    os.rename("licenses.new", "licenses.json")
    wait_for_status(f"{len(faulty)} on sale, {len(COUNTRIES)} withdrawn, 0 open")
    assert all(len(each.notices) == len(COUNTRIES) for each in distributors)

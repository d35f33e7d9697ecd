#!/usr/bin/env python3
# A large export has a faulty license for every listing, apart from those of one expired recording.
# RECORDINGS can make the catalog larger.
import json
import os
import subprocess

from fakes import PORT, PROGRAM, Distributor, recording, start, wait_until, write_licenses

RECORDINGS = int(os.environ.get("RECORDINGS", 5000))
COUNTRIES = "AR AT AU BE BR CA CH DE DK ES FI FR GB IE IT JP MX NL SE US".split()


def command(*words):
    return subprocess.run([PROGRAM, *words, "--state", "state"], text=True, capture_output=True)


def wait_for_status(counts):
    wait_until(worker, lambda: command("status").stdout == f"a: {counts}\nb: {counts}\n")


def license(number, countries, last_day):
    return {"recording": recording(number), "countries": countries, "first_day": "2000-01-01", "last_day": last_day}


faulty = [license(number, [code], "31/12/9999") for number in range(1, RECORDINGS) for code in COUNTRIES]
described = [f"faulty licenses[{at}], {each['recording']}: \"31/12/9999\" isn't a date" for at, each in enumerate(faulty)]

distributors = [Distributor(PORT), Distributor(PORT + 1)]
write_licenses(RECORDINGS, COUNTRIES, expired=0)
command("init")
worker = start()
try:
    wait_for_status(f"{RECORDINGS * len(COUNTRIES)} on sale, 0 withdrawn, 0 open")
    with open("licenses.new", "w") as file:
        json.dump({"licenses": faulty + [license(0, COUNTRIES, "2000-12-31")]}, file)

    preview = command("preview", "--licenses", "licenses.new", "--until", "9999-12-31")
    assert preview.returncode == 1 and preview.stderr.splitlines() == described
    assert preview.stdout == "".join(f"now {name}: withdraw {recording(0)} in {' '.join(COUNTRIES)}\n" for name in "ab")

    os.rename("licenses.new", "licenses.json")
    wait_for_status(f"{len(faulty)} on sale, {len(COUNTRIES)} withdrawn, 0 open")
    assert all(len(each.notices) == len(COUNTRIES) for each in distributors)
finally:
    worker.kill()

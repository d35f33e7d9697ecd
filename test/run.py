#!/usr/bin/env python3
# Runs the built worker over real sockets, with a large catalog, through an expiry, a kill and a
# renewal. RECORDINGS and EXPIRING can make the catalog larger.
import os
import signal
import subprocess

from fakes import PORT, PROGRAM, Distributor, recording, start, wait_until, write_licenses

RECORDINGS = int(os.environ.get("RECORDINGS", 5000))
EXPIRING = int(os.environ.get("EXPIRING", 30))
COUNTRIES = "AR AT AU BE BR CA CH DE DK ES FI FR GB IE IT JP MX NL SE US".split()


def expect_withdrawn(count):
    listings = {(recording(number), country) for number in range(count) for country in COUNTRIES}
    on_sale = RECORDINGS * len(COUNTRIES) - len(listings)
    expected = "".join(f"{name}: {on_sale} on sale, {len(listings)} withdrawn, 0 open\n" for name in "ab")
    wait_until(worker, lambda: all(len(each.withdrawn) == len(listings) for each in distributors))
    wait_until(worker, lambda: subprocess.check_output([PROGRAM, "status", "--state", "state"], text=True) == expected)
    assert all(each.withdrawn == listings for each in distributors)


distributors = [Distributor(PORT), Distributor(PORT + 1)]
write_licenses(RECORDINGS, COUNTRIES, expired=EXPIRING)
subprocess.check_call([PROGRAM, "init", "--state", "state"])
worker = start()
try:
    wait_until(worker, lambda: all(each.notices for each in distributors))
    worker.kill()
    worker.wait()
    worker = start()
    expect_withdrawn(EXPIRING)
    assert all(len(each.notices) == EXPIRING * len(COUNTRIES) for each in distributors)

    write_licenses(RECORDINGS, COUNTRIES, expired=EXPIRING - 1)
    expect_withdrawn(EXPIRING - 1)

    worker.send_signal(signal.SIGTERM)
    assert worker.wait(30) == 0
finally:
    worker.kill()

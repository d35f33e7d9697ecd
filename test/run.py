#!/usr/bin/env python3
# Runs the built worker over real sockets, with a large catalog, through an expiry, a kill and a
# renewal. RECORDINGS and EXPIRING can make the catalog larger.
import os

from fakes import start_distributors
from helpers import COUNTRIES, Worker, output_of, recording, write_licenses

RECORDINGS = int(os.environ.get("RECORDINGS", 5000))
EXPIRING = int(os.environ.get("EXPIRING", 30))


def expect_withdrawn(count):
    listings = {(recording(number), country) for number in range(count) for country in COUNTRIES}
    on_sale = RECORDINGS * len(COUNTRIES) - len(listings)
    expected = "".join(f"{name}: {on_sale} on sale, {len(listings)} withdrawn, 0 open\n" for name in "ab")
    worker.wait_until(lambda: all(len(each.withdrawn) == len(listings) for each in distributors))
    worker.wait_until(lambda: output_of("status") == expected)
    assert all(each.withdrawn == listings for each in distributors)


distributors = start_distributors()
write_licenses(RECORDINGS, COUNTRIES, expired=EXPIRING)
with Worker() as worker:
    worker.wait_until(lambda: all(each.notices for each in distributors))
    worker.kill()
    worker.start()
    expect_withdrawn(EXPIRING)
    assert all(len(each.notices) == EXPIRING * len(COUNTRIES) for each in distributors)

    write_licenses(RECORDINGS, COUNTRIES, expired=EXPIRING - 1)
    expect_withdrawn(EXPIRING - 1)

    assert worker.stop() == 0

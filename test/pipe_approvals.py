#!/usr/bin/env python3
# A named pipe in place of the approvals has to be reported, and stop no other work. One in place
# of a ledger can't hang a command either.
import os

from fakes import start_distributors
from helpers import Worker, command, output_of, recording, write_licenses

distributors = start_distributors()
write_licenses(3, ["DE"], expired=0)
with Worker(stderr=open("log", "w"), options=["--hold-over", "0"]) as worker:
    worker.wait_until(lambda: output_of("status").count(" 3 on sale") == 2)
    write_licenses(2, ["DE"], expired=0)
    worker.wait_until(lambda: output_of("status").count("\nheld ") == 2)
    code = output_of("status").split()[-1]

    os.mkfifo("state/approvals")
    for words in ["status", f"approve --code {code}", "preview --licenses licenses.json --until 9999-12-31"]:
        result = command(*words.split())
        assert (result.returncode, result.stdout) == (1, "") and "state/approvals" in result.stderr, result

    # A recording that's new, and has already expired.
    write_licenses(2, ["DE"], expired=0, more=[(9, "2000-12-31")])
    worker.wait_until(lambda: all(each.withdrawn == {(recording(9), "DE")} for each in distributors))
    worker.wait_until(lambda: all(f"ALERT {name}: the approvals can't be read" in open("log").read() for name in "ab"))

    os.remove("state/approvals")
    assert output_of("status").split()[-1] == code
    assert all(len(each.notices) == 1 for each in distributors)

    os.remove("state/b.ledger")
    os.mkfifo("state/b.ledger")
    result = command("status")
    assert result.returncode == 1 and "state/b.ledger" in result.stderr, result

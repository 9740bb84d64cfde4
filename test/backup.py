#!/usr/bin/env python3
"""Backs up and restores the built server's data, by the steps in README.md.

However the folders stand, each step either does its whole job, or stops, says why and loses nothing.
"""
import os
import re
import shutil
import subprocess
import tempfile

import server
from readme import BACK_UP, RESTORE, complete, follow

TOP = os.getcwd()
BACKUP = re.search(r"backup-[\d-]+", BACK_UP)[0]


def serve(*lines):
    """Starts the server, sends it the shopkeeper's lines and stops it. Returns the replies' lines."""
    with server.running() as process:
        replies = server.sign_in(server.KEEPER).send_all([*lines, "QUIT"])
        server.stop(process)
    return [line for reply in replies for line in reply]


def has_paid(dollars):
    return f"  ann: -${dollars}.00" in serve("BALANCES")


def open_shop(link_to):
    """Moves to a new folder, whose shop has been paid $1.00. Its data may be behind a link."""
    os.chdir(tempfile.mkdtemp(dir=TOP))
    if link_to:
        os.makedirs(link_to, 0o700)
        os.symlink(link_to, "data")
    serve("ENROL ann", "PAID ann 1.00 a")


def stops(steps):
    outcome = follow(steps)
    assert outcome.returncode != 0 and outcome.stderr, outcome


def with_a_full_disk(steps):
    return "trap '' XFSZ; ulimit -f 1\n" + steps


def restores_again_and_again():
    complete(BACK_UP)
    folder = os.path.realpath("data")
    for number in range(3):
        serve(f"PAID ann 2.00 b{number}")
        complete(RESTORE)
        assert os.path.realpath("data") == folder
        subprocess.run(["diff", "-r", BACKUP, folder], check=True)
        assert has_paid(1)


def restores_a_lost_folder():
    complete(BACK_UP)
    serve("PAID ann 2.00 b")
    shutil.rmtree(os.path.dirname(os.readlink("data")) if os.path.islink("data") else "data")
    complete(RESTORE)
    assert has_paid(1)


def copies_files_that_are_links():
    os.mkdir("files")
    for name in os.listdir("data"):
        os.rename(f"data/{name}", f"files/{name}")
        os.symlink(os.path.abspath(f"files/{name}"), f"data/{name}")
    complete(BACK_UP)
    shutil.rmtree("files")
    complete(RESTORE)
    assert has_paid(1)


def keeps_the_copies_private():
    complete(BACK_UP)
    complete(RESTORE)
    assert all(os.stat(folder).st_mode & 0o077 == 0 for folder in (BACKUP, "data"))


def refuses_a_name_that_is_taken():
    complete(BACK_UP)
    serve("PAID ann 2.00 b")
    stops(BACK_UP)
    complete(RESTORE)
    assert has_paid(1)


def refuses_to_back_up_nothing():
    folder = os.path.realpath("data")
    shutil.rmtree(folder)
    stops(BACK_UP)
    os.mkdir(folder)  # as when a disk isn't mounted
    stops(BACK_UP)
    assert not os.path.lexists(BACKUP)


def refuses_to_restore_nothing():
    stops(RESTORE)
    os.mkdir(BACKUP)
    stops(RESTORE)
    os.rmdir(BACKUP)
    os.symlink(os.path.realpath("data"), BACKUP)
    for name in (BACKUP, BACKUP + "/", "data"):
        stops(RESTORE.replace(BACKUP, name))
    assert has_paid(1)


def never_uses_half_a_copy():
    stops(with_a_full_disk(BACK_UP))
    stops(RESTORE)
    complete(BACK_UP)
    serve("PAID ann 2.00 b")
    stops(with_a_full_disk(RESTORE))
    assert has_paid(3)


for check in (restores_again_and_again, restores_a_lost_folder, copies_files_that_are_links,
              keeps_the_copies_private, refuses_a_name_that_is_taken, refuses_to_back_up_nothing,
              refuses_to_restore_nothing, never_uses_half_a_copy):
    for link_to in (None, "other disk/real", f"{TOP}/{check.__name__}/real"):
        print(check.__name__, link_to, flush=True)
        open_shop(link_to)
        check()

#!/usr/bin/env python3
"""Backs up and restores the built server's data, by the steps in README.md.

PROGRAM and PORT come from the environment.
"""
import os
import shutil
import socket
import subprocess
import tempfile

from readme import BACK_UP, RESTORE, complete

PORT = int(os.environ["PORT"])
TOKEN = os.urandom(16).hex()
TOP = os.getcwd()


def serve(*lines):
    """Starts the server, sends it the shopkeeper's lines and stops it. Returns the replies' lines."""
    server = subprocess.Popen(
        [os.environ["PROGRAM"], "--listen", f"127.0.0.1:{PORT}"], stdout=subprocess.PIPE, text=True,
        env={**os.environ, "KEEPER_TOKEN": TOKEN, "BACKUP_SENT": "none"})
    try:
        assert server.stdout.readline().startswith("listening on")
        with socket.create_connection(("127.0.0.1", PORT), timeout=30) as call:
            call.sendall("\n".join([f"KEEPER {TOKEN}", *lines, "QUIT\n"]).encode())
            replies = call.makefile().read().splitlines()
        assert not any(reply.startswith("ERR") for reply in replies), replies
        server.terminate()
        assert server.wait(20) == 0
        return replies
    finally:
        server.kill()


def has_paid(dollars):
    return f"  ann: -${dollars}.00" in serve("BALANCES")


def open_shop(link_to):
    """Moves to a new folder, whose shop has been paid $1.00. Its data may be behind a link."""
    os.chdir(tempfile.mkdtemp(dir=TOP))
    if link_to:
        os.makedirs(link_to)
        os.symlink(link_to, "data")
    serve("ENROL ann", "PAID ann 1.00 a")


def restores_the_backup(link_to, is_lost):
    open_shop(link_to)
    complete(BACK_UP)
    serve("PAID ann 2.00 b")
    if is_lost:
        shutil.rmtree(os.path.realpath("data"))
    complete(RESTORE)
    assert has_paid(1), (link_to, is_lost)


for link_to in ("other disk/real", None):
    for is_lost in (False, True):
        restores_the_backup(link_to, is_lost)

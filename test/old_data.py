#!/usr/bin/env python3
"""Runs the built server on old_data.tar.gz, which the release at commit 450b447 saved.

It has two admins, keeper and second, a curator, cara, and a researcher, ann. Its three articles are
from three journals, which are each "Applied Linguistics" with other white space. Ann has two samples.
"""
import os
import tarfile

from serving import Client, log_in, start_server


def check_roles():
    """The admin's password has been replaced in the first start on this data."""
    assert Client().call("POST", "/login", dict(name="keeper", password="a long password"))[0] == 401
    for name in "second", "cara":
        member = Client(log_in(name, f"{name}'s password"))
        assert member.call("POST", "/articles/1/withdraw", dict(reason="stolen"))[0] == 403


def main():
    with tarfile.open(os.path.join(os.path.dirname(__file__), "old_data.tar.gz")) as archive:
        archive.extractall()
    server = start_server("a different password")
    try:
        check_roles()
        keeper = Client(log_in("keeper", "a different password"))
        keeper.send("PUT", "/curators/cara")
    finally:
        server.kill()
        server.wait()


main()

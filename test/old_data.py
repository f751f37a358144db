#!/usr/bin/env python3
"""Runs the built server on old_data.tar.gz, which the release at commit 450b447 saved.

It has two admins, keeper and second, a curator, cara, and a researcher, ann. Its three articles are
from three journals, which are each "Applied Linguistics" with other white space. Ann has two samples.
"""
import os
import tarfile

from serving import Client, log_in, start_server

ASKED = dict(title="T", seed="1", journal_cap=1, groups=[dict(name="all", share=1)])
CITED = "/samples/0664a187e06008f9ec7b1c865fe8c2ef/versions/1"
SHORT = "/samples/0664a187e063f0059b78181d042179fe/versions/1"
FINGERPRINT = "5eb74fe15045e99ad4e2eaba9c05d7be4532c0fb61d5d69f3e3d7dc558428974"
CITATION = f"T. Sample {CITED.split('/')[2]}, version 1, 2027-01-09T11:39:52.405Z. 3 articles, fingerprint {FINGERPRINT}."


def check_roles():
    """The admin's password has been replaced in the first start on this data."""
    assert Client().call("POST", "/login", dict(name="keeper", password="a long password"))[0] == 401
    for name in "second", "cara":
        member = Client(log_in(name, f"{name}'s password"))
        assert member.call("POST", "/articles/1/withdraw", dict(reason="stolen"))[0] == 403


def article_ids(version):
    entries = Client().send("GET", f"/samples/{version['sample']}/versions/1/manifest")["entries"]
    return [entry["article"]["id"] for entry in entries]


def check_journals(keeper):
    """Saved articles keep their journals, and a new spelling goes to the earliest that it matches."""
    for n, spaces in (4, "  "), (5, "   "):
        keeper.upload(b"paper %d" % n, title="T", journal=f"Applied{spaces}Linguistics", field="f", year=2020, language="en", terms="cc0")

    cited = Client().send("GET", CITED)
    assert cited["citation"] == CITATION and article_ids(cited) == [3, 2, 1]
    assert keeper.send("POST", "/samples", dict(ASKED, size=3, edition=3))["fingerprint"] == FINGERPRINT

    larger = keeper.send("POST", "/samples", dict(ASKED, size=5, edition=5))
    assert article_ids(larger) == [3, 2, 1], article_ids(larger)
    assert larger["groups"][0]["shortage"]["capped_journals"] == [
        dict(journal="Applied Linguistics", passed_over=1),
        dict(journal="Applied  Linguistics", passed_over=1),
    ]


def check_wording():
    explanation = Client().send("GET", SHORT)["groups"][0]["shortage"]["explanation"]
    assert explanation == "2 places are empty. Edition 1 of the corpus has no other articles in this group."


def main():
    with tarfile.open(os.path.join(os.path.dirname(__file__), "old_data.tar.gz")) as archive:
        archive.extractall()
    server = start_server("a different password")
    try:
        check_roles()
        check_journals(Client(log_in("keeper", "a different password")))
        check_wording()
    finally:
        server.kill()
        server.wait()


main()

#!/usr/bin/env python3
"""Runs the built server on data that earlier releases saved.

The release at commit 450b447 saved old_data.tar.gz. It has two admins, keeper and second, a curator,
cara, and a researcher, ann. Its three articles are from three journals, which are each "Applied
Linguistics" with other white space. Ann has two samples.

src/retitled_data.tests says what's in retitled_data/, and checks the rest of it.
"""
import os
import shutil
import tarfile

from serving import Client, admin_token, log_in, running_server

HERE = os.path.dirname(__file__)
ASKED = dict(title="T", seed="1", journal_cap=1, groups=[dict(name="all", share=1)])
CITED = "/samples/0664a187e06008f9ec7b1c865fe8c2ef/versions/1"
SHORT = "/samples/0664a187e063f0059b78181d042179fe/versions/1"
FINGERPRINT = "5eb74fe15045e99ad4e2eaba9c05d7be4532c0fb61d5d69f3e3d7dc558428974"
CITATION = f"T. Sample {CITED.split('/')[2]}, version 1, 2027-01-09T11:39:52.405Z. 3 articles, fingerprint {FINGERPRINT}."


def has_replaced_admin():
    with open("server.log") as log:
        return "is the one admin" in log.read()


def check_roles():
    """The admin's password has been replaced in the first start on this data."""
    assert has_replaced_admin()
    assert Client().call("POST", "/login", dict(name="keeper", password="a long password"))[0] == 401
    for name in "second", "cara":
        member = Client(log_in(name, f"{name}'s password"))
        assert member.call("POST", "/articles/1/withdraw", dict(reason="stolen"))[0] == 403


def article_ids(version):
    entries = Client().send("GET", f"/samples/{version['sample']}/versions/1/manifest")["entries"]
    return [entry["article"]["id"] for entry in entries]


def check_journals(keeper):
    """Saved articles keep their journals, and a new spelling goes to the earliest that it matches."""
    for n, spaces in (4, "  "), (5, "   "):
        keeper.upload(b"paper %d" % n, title="T", journal=f"Applied{spaces}Linguistics", field="f", year=2020, language="en", terms="cc0")

    cited = Client().send("GET", CITED)
    assert cited["citation"] == CITATION and article_ids(cited) == [3, 2, 1]
    assert keeper.send("POST", "/samples", dict(ASKED, size=3, edition=3))["fingerprint"] == FINGERPRINT

    larger = keeper.send("POST", "/samples", dict(ASKED, size=5, edition=5))
    assert article_ids(larger) == [3, 2, 1], article_ids(larger)
    assert larger["groups"][0]["shortage"]["capped_journals"] == [
        dict(journal="Applied Linguistics", passed_over=1),
        dict(journal="Applied  Linguistics", passed_over=1),
    ]


def check_wording():
    explanation = Client().send("GET", SHORT)["groups"][0]["shortage"]["explanation"]
    assert explanation == "2 places are empty. Edition 1 of the corpus has no other articles in this group."


def check_old_data():
    with tarfile.open(os.path.join(HERE, "old_data.tar.gz")) as archive:
        archive.extractall()
    with running_server("a different password"):
        check_roles()
        check_journals(Client(log_in("keeper", "a different password")))
        check_wording()


def check_retitled_data():
    """A start with the settings that the data was saved under ends nobody's sessions."""
    shutil.rmtree("data")
    os.remove("server.log")
    shutil.copytree(os.path.join(HERE, "retitled_data"), "data")
    with running_server():
        assert Client(admin_token()).send("GET", "/files/1.pdf") == b"paper 1"
        [sample] = Client(log_in("ann", "ann password")).send("GET", "/samples")["samples"]
        assert sample["title"] == "Third"
        assert not has_replaced_admin()


check_old_data()
check_retitled_data()

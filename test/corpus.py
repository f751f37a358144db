#!/usr/bin/env python3
"""Runs the built server on real sockets and files, at the largest sizes that it allows.

It also draws each sample again, with redraw.py. ARTICLES sets the size of the corpus.
"""
import os
import time

import redraw
from serving import Client, admin_token, running_server, upload_in_parallel

ARTICLES = int(os.environ.get("ARTICLES", 3000))
MAX_FILE = 100 << 20
MAX_SIZE = 100_000
FIELDS = 200


def upload(client, contents, field, journal):
    reply = client.upload(contents, title=f"On {field}", journal=journal, field=field, year=2020, language="en", terms="cc0")
    return redraw.Article(reply["id"], contents, journal, field)


def journal_of(n):
    """A fifth of the articles are from one journal, so that it reaches the cap. Names are as long as allowed."""
    return str(n % 997 if n % 1009 >= 200 else 0).ljust(200, "\N{OPEN BOOK}")


def upload_paper(client, n):
    return upload(client, b"paper %d" % n, f"f{n % FIELDS}", journal_of(n))


def check_advice(client, asked, first_empty):
    """`first_empty` is what redraw.py found at the largest size."""
    full_size, group = first_empty or (MAX_SIZE, None)
    largest = dict(asked, size=MAX_SIZE, if_short="trim")
    preview, saved = (client.timed("POST", path, largest) for path in ("/previews", "/samples"))
    assert preview["largest_full_size"] == saved["size"] == saved["drawn"] == full_size
    assert preview.get("limited_by") == (first_empty and f"g{group}")
    assert preview["fingerprint"] == saved["fingerprint"]

    cap = client.timed("POST", "/previews", dict(asked, size=full_size))["cap_needed"]
    for tried, status in (cap - 1, 409), (cap, 201):
        assert client.call("POST", "/samples", dict(asked, size=full_size, journal_cap=tried, if_short="refuse"))[0] == status


def check_largest_sample(client, articles):
    """Returns the path of its last version's checksums."""
    shares, cap = [1 + n % 7 for n in range(FIELDS)], min(ARTICLES // 20, 1000)
    groups = [dict(name=f"g{n}", share=share, criteria=dict(fields=[f"f{n}"])) for n, share in enumerate(shares)]
    small_size = min(ARTICLES, MAX_SIZE) // 2
    asked = dict(title="T", seed="s", size=small_size, journal_cap=cap, groups=groups)
    small = client.timed("POST", "/samples", asked)
    path = f"/samples/{small['sample']}"
    split = [dict(name=f"p{n}", share=n + 1) for n in range(20)]
    client.timed("PUT", f"{path}/split", dict(portions=split))
    preview = client.timed("POST", f"{path}/previews", dict(size=MAX_SIZE))
    large = client.timed("POST", f"{path}/versions", dict(size=MAX_SIZE))
    assert all(preview[name] == large[name] for name in large.keys() - {"sample", "version", "citation"})

    # Each is drawn from nothing, since on one edition and cap an enlargement gives the same as that.
    for version in small, large:
        picks, shown = redraw.draw(articles, dict(seed="s", groups=groups), [], version["size"], cap, ARTICLES)
        lines = client.timed("GET", f"{path}/versions/{version['version']}/checksums").decode().splitlines()
        assert lines == [article.checksum_line() for _, article in picks]
        redraw.check_version(version, picks, shown)

    dealt = redraw.deal(picks, split)
    for name in (it["name"] for it in split):
        listed = client.send("GET", f"{path}/versions/2/checksums?portion={name}").decode().splitlines()
        assert listed == [line for line, portion in zip(lines, dealt) if portion == name]

    cited, title = client.send("GET", f"{path}/versions/2"), "\N{OPEN BOOK}" * 1000
    assert client.timed("PUT", f"{path}/title", dict(title=title))["title"] == title
    check_advice(client, asked, redraw.first_empty_place(groups, shown))
    assert client.timed("GET", f"{path}/versions/2") == cited
    client.timed("GET", f"{path}/versions/2/manifest?limit=1000")
    return f"{path}/versions/2/checksums"


def main():
    with running_server():
        token = admin_token()
        began = time.time()
        articles = upload_in_parallel(token, ARTICLES, upload_paper)
        print(f"{time.time() - began:6.2f} s  {ARTICLES} uploads")

        client = Client(token)
        assert client.timed("GET", "/corpus")["articles"] == ARTICLES
        path = check_largest_sample(client, articles)
        checksums = client.send("GET", path)
        largest_file = os.urandom(MAX_FILE)
        name = f"{upload(client, largest_file, 'other', 'other').id}.pdf"

    # That server was killed, so this shows that everything is really on the disk.
    with running_server() as server:
        client = Client(token)
        assert client.timed("GET", path) == checksums
        assert client.timed("GET", f"/files/{name}") == largest_file

        server.terminate()
        assert server.wait(30) == 0, "the server didn't stop cleanly"


main()

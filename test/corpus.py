#!/usr/bin/env python3
"""Runs the built server on real sockets and files, at the largest sizes that it allows.

It also redraws each sample by the method that README.md describes, sharing no code with the server.
ARTICLES sets the size of the corpus.
"""
import collections
import concurrent.futures
import hashlib
import http.client
import json
import os
import subprocess
import time
import urllib.parse

ARTICLES = int(os.environ.get("ARTICLES", 3000))
MAX_FILE = 100 << 20
MAX_SIZE = 100_000
FIELDS = 200


def sha256(data):
    return hashlib.sha256(data).hexdigest()


def start_server():
    settings = dict(os.environ, ADMIN_NAME="keeper", ADMIN_PASSWORD="a long password")
    with open("server.log", "a") as log:
        server = subprocess.Popen([os.environ["PROGRAM"]], env=settings, stdout=subprocess.PIPE, stderr=log)
    assert server.stdout.readline(), "the server didn't start"
    return server


class Client:
    def __init__(self, token=None):
        self.connection = http.client.HTTPConnection("127.0.0.1", int(os.environ["PORT"]))
        self.headers = {"authorization": f"Bearer {token}"} if token else {}

    def send(self, method, path, body=None):
        headers = dict(self.headers)
        if isinstance(body, dict):
            body, headers["content-type"] = json.dumps(body), "application/json"
        self.connection.request(method, path, body, headers)
        response = self.connection.getresponse()
        reply = response.read()
        assert response.status < 300, (method, path, response.status, reply)
        return json.loads(reply) if "json" in response.getheader("content-type") else reply

    def timed(self, method, path, body=None):
        began = time.time()
        reply = self.send(method, path, body)
        print(f"{time.time() - began:6.2f} s  {method} {path}")
        return reply

    def upload(self, contents, field, journal):
        query = dict(title=f"On {field}", journal=journal, field=field, year=2020, language="en", terms="cc0")
        return self.send("POST", "/articles?" + urllib.parse.urlencode(query), contents)


def journal_of(n):
    """A fifth of the articles are from one journal, so that it reaches the cap. Names are as long as allowed."""
    return str(n % 997 if n % 1009 >= 200 else 0).ljust(200, "\N{OPEN BOOK}")


def upload_range(token, numbers):
    client = Client(token)
    return [client.upload(b"paper %d" % n, f"f{n % FIELDS}", journal_of(n)) for n in numbers]


def place_order(shares, size):
    held, total = [0] * len(shares), sum(shares)
    for place in range(1, size + 1):
        below = (g for g, share in enumerate(shares) if held[g] * total < share * place)
        group = min(below, key=lambda g: (held[g] + 1) / shares[g])
        held[group] += 1
        yield group


def plain_draw(articles, seed, shares, size, cap):
    queues = [collections.deque() for _ in shares]
    for article in sorted(articles, key=lambda it: sha256(f"{seed}:{it['sha256']}".encode())):
        queues[int(article["field"][1:])].append(article)

    lines, per_journal = [], collections.Counter()
    for group in place_order(shares, size):
        while queues[group]:
            article = queues[group].popleft()
            if per_journal[article["journal"]] < cap:
                per_journal[article["journal"]] += 1
                lines.append(f"{article['sha256']}  {article['file']}")
                break
    return lines


def check_largest_sample(client, articles):
    """Returns the path of its last version's checksums."""
    shares, cap = [1 + n % 7 for n in range(FIELDS)], min(ARTICLES // 20, 1000)
    groups = [dict(name=f"g{n}", share=share, criteria=dict(fields=[f"f{n}"])) for n, share in enumerate(shares)]
    small_size = min(ARTICLES, MAX_SIZE) // 2
    small = client.timed("POST", "/samples", dict(title="T", seed="s", size=small_size, journal_cap=cap, groups=groups))
    path = f"/samples/{small['sample']}"
    client.timed("PUT", f"{path}/split", dict(portions=[dict(name=f"p{n}", share=n + 1) for n in range(20)]))
    large = client.timed("POST", f"{path}/versions", dict(size=MAX_SIZE))

    for version in small, large:
        lines = client.timed("GET", f"{path}/versions/{version['version']}/checksums").decode().splitlines()
        assert lines == plain_draw(articles, "s", shares, version["size"], cap)
        assert version["fingerprint"] == sha256("".join(line[:64] + "\n" for line in lines).encode())

    portions = [client.send("GET", f"{path}/versions/2/checksums?portion=p{n}").decode() for n in range(20)]
    assert sorted("".join(portions).splitlines()) == sorted(lines)
    client.timed("GET", f"{path}/versions/2")
    client.timed("GET", f"{path}/versions/2/manifest?limit=1000")
    return f"{path}/versions/2/checksums"


def main():
    server = start_server()
    try:
        token = Client().send("POST", "/login", dict(name="keeper", password="a long password"))["token"]
        began = time.time()
        with concurrent.futures.ThreadPoolExecutor(16) as pool:
            batches = pool.map(lambda first: upload_range(token, range(first, ARTICLES, 16)), range(16))
            articles = [article for batch in batches for article in batch]
        print(f"{time.time() - began:6.2f} s  {ARTICLES} uploads")

        client = Client(token)
        assert client.timed("GET", "/corpus")["articles"] == ARTICLES
        path = check_largest_sample(client, articles)
        checksums = client.send("GET", path)
        largest_file = os.urandom(MAX_FILE)
        name = client.upload(largest_file, "other", "other")["file"]

        # Everything is really on the disk.
        server.kill()
        server.wait()
        server = start_server()
        client = Client(token)
        assert client.timed("GET", path) == checksums
        assert client.timed("GET", f"/files/{name}") == largest_file

        server.terminate()
        assert server.wait(30) == 0, "the server didn't stop cleanly"
    finally:
        server.kill()


main()

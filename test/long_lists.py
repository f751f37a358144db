#!/usr/bin/env python3
"""Checks on the built server that a long list of labels adds little to a draw or a preview.

ARTICLES sets the size of the corpus.
"""
import os
import time

from serving import Client, admin_token, running_server, upload_in_parallel

ARTICLES = int(os.environ.get("ARTICLES", 20_000))
REPEATED = ["zz"] * 19_000
DISTINCT = [f"z{n}" for n in range(10_000)]


def upload_paper(client, n):
    client.upload(b"paper %d" % n, title="T", journal="J", field=f"f{n % 2 * n}", year=2020, language="en", terms="cc0")


def asking(only={}, criteria=[{}]):
    groups = [dict(name=f"g{n}", share=1, criteria=it) for n, it in enumerate(criteria)]
    return dict(title="T", seed="1", size=3, journal_cap=9, only=only, groups=groups)


def compare(client, name, short, long):
    """Takes two requests that should get the same groups, each as a path and a body, and returns those groups.

    Other work on the machine can only slow a request, so each is judged by its fastest try.
    """
    fastest = [float("inf")] * 2
    for tries in range(1, 11):
        groups = []
        for at, (path, body) in enumerate([short, long]):
            began = time.perf_counter()
            groups.append(client.send("POST", path, body)["groups"])
            fastest[at] = min(fastest[at], time.perf_counter() - began)
        assert groups[0] == groups[1], name
        if tries >= 2 and fastest[1] <= 1.5 * fastest[0] + 0.04:
            print(f"{fastest[0]:6.3f} s and {fastest[1]:6.3f} s  {name}")
            return groups[0]
    raise AssertionError(f"{name} took {fastest[1]:.3f} s, against {fastest[0]:.3f} s")


def check_languages(client):
    for path in "/previews", "/samples":
        for labels in REPEATED, DISTINCT:
            short, long = dict(languages=["zz"]), dict(languages=labels)
            name = f"{path} with {len(labels)} languages in"
            [group] = compare(client, f"{name} only", (path, asking(short)), (path, asking(long)))
            assert (group["drawn"], group["shortage"]["excluded"]) == (0, ARTICLES)
            [group] = compare(client, f"{name} a group", (path, asking(criteria=[short])), (path, asking(criteria=[long])))
            assert (group["drawn"], group["shortage"]["excluded"]) == (0, 0)


def check_every_shape(client):
    """Pads each kind of list with labels that no article has, wherever a recipe can have them."""
    for part, wanted in ("fields", "f0"), ("languages", "en"), ("terms", "cc0"):
        for groups, padded in (1, "only"), (1, 1), (2, 2), (200, 1), (200, 200):
            lists = [[f"y{n}"] for n in range(groups - 1)] + [[wanted]]
            short = asking({part: [wanted]}, [{part: it} for it in lists])
            if padded == "only":
                long = dict(short, only={part: DISTINCT + [wanted]})
            else:
                padding = [DISTINCT[n:9_000:padded] for n in range(padded)] + [[]] * (groups - padded)
                long = asking({part: [wanted]}, [{part: more + it} for more, it in zip(padding, lists)])

            name = f"{part} padded in {padded}, with {groups} groups"
            compare(client, name, ("/previews", short), ("/previews", long))
            saved = (client.send("POST", "/samples", it)["sample"] for it in (short, long))
            compare(client, f"{name}, enlarged", *((f"/samples/{it}/previews", dict(size=300)) for it in saved))


def main():
    with running_server():
        token = admin_token()
        upload_in_parallel(token, ARTICLES, upload_paper)
        client = Client(token)
        check_languages(client)
        check_every_shape(client)


main()

#!/usr/bin/env python3
"""Takes the built server through long histories, and compares each sample with redraw.py's.

The first history is staged, so that each case is sure to come up. The rest are random, with few files,
journals and labels, so that they often clash. SEED picks other random ones.
"""
import collections
import os
import random

from history import History
from serving import Client, admin_token, running_server

HISTORIES = 30
STEPS = 144
GROUPINGS = [
    [dict()],
    [dict(fields=["Biology"]), dict(fields=["history", "law"])],
    [dict(to_year=2019), dict(from_year=2020, to_year=2020), dict(from_year=2021, languages=["EN"])],
    [dict(languages=["en"], terms=["cc0"]), dict(languages=["fr"]), dict(languages=["en"], terms=["cc-by"])],
]
ONLY = [dict(), dict(terms=["CC0"]), dict(from_year=2020), dict(fields=["biology", "law"], languages=["en"])]
JOURNALS = ["Tıp Dergisi %d", " TIP DERGİSİ %d", "tip  dergisi %d", "Tıp\N{NO-BREAK SPACE}Dergisi %d"]

# Unlike a label, a seed is used just as it's sent.
SEEDS = [form % n for form in ("Seed %d", " Seed %d ", "Gru\N{COMBINING DIAERESIS}n:%d") for n in range(3)]

# The checks would pass without these, so the staged history has to have each of them.
CASES = {
    "duplicate_file",
    "withdrawn_file",
    "not_a_correction",
    "a correction of a correction",
    "a gap",
    "a corrected gap",
    "an article drawn as a gap",
    "an enlargement from an earlier edition than the last",
    "an enlargement with a raised cap",
    "an enlargement at the same size",
    "an enlargement with nothing to add",
    "a split sample of several versions",
    "a sample cited under several titles",
    "excluded",
    "withdrawn",
    "same_file",
    "over_cap",
    "over five capped journals",
    "would_be_short",
    "a trimmed sample",
    "a trimmed enlargement",
    "a preview of a split sample",
    "a preview that adds a gap",
    "advice to grow past the size asked for",
    "advice to lower the cap",
    "advice to raise the cap",
    "advice that fills a sample's empty places",
}

# The random histories have to have all but these. Each other one comes up dozens of times, on any seed.
RARE_CASES = {"over five capped journals", "a correction of a correction", "advice that fills a sample's empty places"}


def stage_each_case(history):
    """Eight journals have two cc0 papers each. Papers 0 and 9 are cc-by, in journals of their own."""
    for paper in range(18):
        if paper in (0, 9):
            history.upload(paper, f"Other {paper}", terms="cc-by")
        else:
            history.upload(paper, f"Journal {paper % 9}")
    history.upload(1, "Journal 1")  # a duplicate
    before_withdrawals = history.edition

    # This has room to spare.
    history.create("Seed 0", {}, [(1, {})], size=2, journal_cap=2)

    # `finish` grows each recipe with `trim`. This one's first group gains one paper at a time.
    history.create("Seed 0", {}, [(1, dict(terms=["cc-by"])), (1, dict(terms=["cc0"]))], size=2, journal_cap=1)

    # This is short, with eight journals at the cap.
    short = history.create("Seed 0", dict(terms=["cc0"]), [(1, {})], size=10, journal_cap=1)
    history.split(short)
    history.enlarge(short, size=10)  # nothing to add

    # One of its papers is corrected twice, and one that it passed over is withdrawn.
    picked = [article for _, article in short.versions[0].picks]
    paper = history.articles.index(picked[0])
    for _ in range(2):
        history.withdraw([it for it in history.articles if it.sha256 == picked[0].sha256][-1])
        history.upload(paper, picked[0].journal)
    history.withdraw(next(it for it in history.articles if it.terms == "cc0" and it not in picked))

    # It stays short, until a higher cap fills it from before the withdrawals.
    history.retitle(short, "Second")
    history.enlarge(short, size=16)
    history.retitle(short, "Third")
    history.enlarge(short, size=16, journal_cap=2, edition=before_withdrawals)
    history.finish()


class RandomSteps:
    """Chooses a history's steps. A new kind needs a method, and a weight in `run`."""

    def __init__(self, history, rng):
        self.history, self.rng, self.journals = history, rng, rng.choice([2, 4, 12])

    def run(self):
        weights = {self.upload: 36, self.withdraw: 8, self.create: 2, self.enlarge: 12, self.split: 1, self.retitle: 12}
        for step in self.rng.choices(list(weights), list(weights.values()), k=STEPS):
            step()
        self.history.finish()

    def some_edition(self):
        return self.rng.choice([{}, dict(edition=self.rng.randint(self.history.first_edition, self.history.edition))])

    def upload(self):
        rng = self.rng
        self.history.upload(
            paper=rng.randrange(45),
            journal=rng.choice(JOURNALS) % rng.randrange(self.journals),
            field=rng.choice(["biology", "Biology ", "history", "law"]),
            year=rng.randint(2019, 2021),
            language=rng.choice(["en", "EN", "fr"]),
            terms=rng.choice(["cc0", "cc-by"]),
        )

    def withdraw(self):
        if self.history.articles:
            self.history.withdraw(self.rng.choice(self.history.articles))

    def create(self):
        rng = self.rng
        groups = [(rng.randint(1, 4), criteria) for criteria in rng.choice(GROUPINGS)]
        asked = dict(size=rng.randint(1, 14), journal_cap=rng.randint(1, 3), **self.some_edition())
        self.history.create(rng.choice(SEEDS), rng.choice(ONLY), groups, **asked)

    def enlarge(self):
        if not self.history.samples:
            return
        rng, sample = self.rng, self.rng.choice(self.history.samples)
        last = sample.versions[-1].extent
        asked = dict(size=last["size"] + rng.choice([0, 0, 1, 2, 7]), **self.some_edition())
        if rng.random() < 0.3:
            asked["journal_cap"] = last["journal_cap"] + 1
        self.history.enlarge(sample, **asked)

    def split(self):
        if self.history.samples:
            self.history.split(self.rng.choice(self.history.samples))

    def retitle(self):
        if self.history.samples:
            self.history.retitle(self.rng.choice(self.history.samples), f"Title {self.rng.randrange(4)}")


def main():
    with running_server():
        client, corpus = Client(admin_token()), []
        staged = collections.Counter()
        stage_each_case(History(client, corpus, staged, number=0))
        assert set(+staged) == CASES, CASES ^ set(+staged)

        rng, seen = random.Random(int(os.environ.get("SEED", 1))), collections.Counter()
        for number in range(1, HISTORIES + 1):
            RandomSteps(History(client, corpus, seen, number), rng).run()
        print(dict(seen))
        assert set(+seen) | RARE_CASES == CASES, CASES ^ (set(+seen) | RARE_CASES)


main()

"""A history of uploads, withdrawals and samples on the built server. Each step is checked against redraw.py."""
import dataclasses
import urllib.parse

import redraw

PORTIONS = [dict(name="pilot", share=1), dict(name="main", share=3), dict(name="spare", share=2)]


@dataclasses.dataclass
class Version:
    extent: dict
    picks: list
    groups: list
    citation: str = None  # once it's saved


@dataclasses.dataclass
class Sample:
    path: str
    recipe: dict
    versions: list
    portion_of: dict = None  # by the file's checksum, once it's split
    title: str = "T"


class History:
    """Each has years of its own, which keep its articles out of the other histories' samples.

    `corpus` has every history's articles, and `seen` counts the cases that come up.
    """

    def __init__(self, client, corpus, seen, number):
        self.client, self.corpus, self.seen, self.number = client, corpus, seen, number
        self.articles, self.samples = [], []
        self.first_edition = self.edition = client.send("GET", "/corpus")["edition"]

    def in_own_years(self, criteria):
        shift = 10 * self.number
        return dict(criteria, from_year=criteria.get("from_year", 2019) + shift, to_year=criteria.get("to_year", 2021) + shift)

    def upload(self, paper, journal, field="biology", year=2020, language="en", terms="cc0"):
        """Uploads the paper with this number, as a correction if it was withdrawn. One that's available is only refused."""
        contents = b"paper %d of %d" % (paper, self.number)
        had_file = [it for it in self.articles if it.contents == contents]
        self.check_refused_uploads(contents, had_file)
        if not all(it.is_withdrawn() for it in had_file):
            return
        description = dict(journal=journal, field=field, year=year + 10 * self.number, language=language, terms=terms)
        self.note("a correction of a correction", len(had_file) > 1)
        correction = dict(corrects=had_file[-1].id) if had_file else {}
        self.edition += 1
        assert self.client.upload(contents, title=f"Paper {self.edition}", **description, **correction)["id"] == self.edition
        self.articles.append(redraw.Article(self.edition, contents, **description))
        self.corpus.append(self.articles[-1])

    def check_refused_uploads(self, contents, had_file):
        """Tries the file with no `corrects`, and with each article that had it, and with the latest edition's number."""
        description = dict(title="Refused", journal="J", field="law", year=2020, language="en", terms="cc0")
        for corrects in dict.fromkeys([None, *(it.id for it in had_file), self.edition]):
            if not all(it.is_withdrawn() for it in had_file):
                expected = "duplicate_file"
            elif had_file and corrects != had_file[-1].id:
                expected = "withdrawn_file"
            elif not had_file and corrects is not None:
                expected = "not_a_correction"
            else:
                continue
            query = description if corrects is None else dict(description, corrects=corrects)
            status, reply = self.client.call("POST", "/articles?" + urllib.parse.urlencode(query), contents)
            assert (status, reply.get("error")) == (409, expected), reply
            if expected == "withdrawn_file":
                assert f"article {had_file[-1].id} " in reply["message"]
                assert reply["message"].endswith(f"Notice {had_file[-1].withdrawn_in}")
            self.note(expected)

    def withdraw(self, article):
        self.client.send("POST", f"/articles/{article.id}/withdraw", dict(reason=f"Notice {self.edition + 1}"))
        if not article.is_withdrawn():
            self.edition += 1
            article.withdrawn_in = self.edition

    def create(self, seed, only, groups, **asked):
        """Takes each group as its share and its criteria, and returns the sample."""
        groups = [dict(name=f"g{n}", share=share, criteria=self.in_own_years(it)) for n, (share, it) in enumerate(groups)]
        recipe = dict(seed=seed, only=self.in_own_years(only), groups=groups)
        self.check_previews("/previews", dict(recipe, title="T", **asked), Sample("", recipe, []))
        reply = self.client.send("POST", "/samples", dict(recipe, title="T", **asked))
        first = self.drawn(recipe, [], {"edition": self.edition, **asked})
        self.samples.append(Sample(f"/samples/{reply['sample']}", recipe, [first]))
        self.check_version(reply, first)
        self.cite(self.samples[-1], reply)
        return self.samples[-1]

    def enlarge(self, sample, **asked):
        last = sample.versions[-1]
        self.check_previews(f"{sample.path}/previews", asked, sample)
        version = self.drawn(sample.recipe, last.picks, {**last.extent, "edition": self.edition, **asked})
        status, reply = self.client.call("POST", f"{sample.path}/versions", asked)
        is_same_size, has_added = asked["size"] == last.extent["size"], version.picks != last.picks
        if is_same_size and not has_added:
            assert (status, reply["error"]) == (409, "nothing_to_add")
            return self.note("an enlargement with nothing to add")

        assert status == 201, reply
        sample.versions.append(version)
        self.check_version(reply, version)
        self.cite(sample, reply)
        self.note("an enlargement at the same size", is_same_size)
        self.note("an enlargement with a raised cap", has_added and "journal_cap" in asked)
        is_earlier = version.extent["edition"] < last.extent["edition"]
        self.note("an enlargement from an earlier edition than the last", has_added and is_earlier)

    def split(self, sample):
        self.client.send("PUT", f"{sample.path}/split", dict(portions=PORTIONS))
        sample.portion_of = sample.portion_of or {}
        self.check_lists(sample, len(sample.versions))

    def retitle(self, sample, title):
        before = self.client.send("GET", sample.path)
        assert before["title"] == sample.title
        assert self.client.send("PUT", f"{sample.path}/title", dict(title=title)) == dict(before, title=title)
        sample.title = title

    def cite(self, sample, reply):
        assert reply["citation"].startswith(f"{sample.title}. Sample ")
        sample.versions[-1].citation = reply["citation"]
        self.note("a sample cited under several titles", len({it.citation.split(".")[0] for it in sample.versions}) > 2)

    def foresee(self, asked, sample):
        """Returns a request's advice, and the version that each `if_short` makes, or None if it's refused."""
        last = sample.versions[-1] if sample.versions else Version(dict(size=1, journal_cap=1), [], [])
        extent = {**last.extent, "edition": self.edition}
        extent = {name: asked.get(name, default) for name, default in extent.items()}
        advice = redraw.advise(self.articles, sample.recipe, last.picks, last.extent, **extent)

        def at_size(size):
            sized = dict(extent, size=size)
            return Version(sized, *redraw.draw(self.corpus, sample.recipe, last.picks, **sized))

        version = at_size(extent["size"])
        if len(version.picks) == extent["size"]:
            return advice, dict(allow=version, refuse=version, trim=version)
        trimmed = at_size(advice["largest_full_size"]) if "largest_full_size" in advice else None
        return advice, dict(allow=version, refuse=None, trim=trimmed)

    def check_previews(self, path, asked, sample):
        advice, versions = self.foresee(asked, sample)
        held = sample.versions[-1].picks if sample.versions else []
        for if_short, version in versions.items():
            status, reply = self.client.call("POST", path, dict(asked, if_short=if_short))
            if version is None:
                assert (status, reply["error"]) == (409, "would_be_short")
                self.note("would_be_short")
                continue
            assert status == 200, reply
            self.check_version(reply, version)
            added = [it for _, it in version.picks[len(held) :]]
            rest = dict(advice, added=len(added), added_bytes=sum(len(it.contents) for it in added if not it.is_withdrawn()))
            if sample.portion_of is not None:
                dealt = redraw.deal(version.picks, PORTIONS)
                rest["portions"] = [dict(it, drawn=dealt.count(it["name"])) for it in PORTIONS]
            checked = {*version.extent, "drawn", "gaps", "fingerprint", "groups"}
            assert {name: value for name, value in reply.items() if name not in checked} == rest, (reply, rest)
            self.note("a preview of a split sample", "portions" in rest)
            self.note("a preview that adds a gap", any(it.is_withdrawn() for it in added))

        cap = versions["allow"].extent["journal_cap"]
        self.note("advice to grow past the size asked for", advice.get("largest_full_size", 0) > asked["size"])
        self.note("advice to lower the cap", advice.get("cap_needed", cap) < cap)
        self.note("advice to raise the cap", advice.get("cap_needed", cap) > cap)
        was_short = sample.versions and len(held) < sample.versions[-1].extent["size"]
        self.note("advice that fills a sample's empty places", was_short and "largest_full_size" in advice)

    def check_balanced_saves(self, recipe):
        """Grows a sample of its own through the history's editions, and never leaves a place empty."""
        sample = Sample("/samples", recipe, [])
        for step, edition in enumerate(range(self.edition, self.first_edition, -8)[::-1]):
            last = sample.versions[-1] if sample.versions else None
            asked = dict(size=3 + (last.extent["size"] if last else 0), journal_cap=1 + step // 2, edition=edition)
            if_short = "refuse" if step % 3 == 2 else "trim"
            version = self.foresee(asked, sample)[1][if_short]
            body = asked if last else dict(recipe, title="Balanced", **asked)
            status, reply = self.client.call("POST", sample.path, dict(body, if_short=if_short))
            if version is None or (last and version.picks == last.picks):
                assert (status, reply["error"]) == (409, "nothing_to_add" if version else "would_be_short")
                continue
            assert status == 201 and reply["drawn"] == reply["size"], reply
            self.check_version(reply, version)
            self.note("a trimmed enlargement" if last else "a trimmed sample", reply["size"] < asked["size"])
            sample.path = f"/samples/{reply['sample']}/versions"
            sample.versions.append(version)

    def note(self, case, came_up=True):
        self.seen[case] += bool(came_up)

    def drawn(self, recipe, held, extent):
        picks, groups = redraw.draw(self.corpus, recipe, held, **extent)
        self.note("an article drawn as a gap", any(it.is_withdrawn() for _, it in picks[len(held) :]))
        for shortage in (group["shortage"] for group in groups if "shortage" in group):
            for cause in "excluded", "withdrawn", "same_file", "over_cap":
                self.note(cause, shortage[cause])
            named = sum(it["passed_over"] for it in shortage["capped_journals"])
            self.note("over five capped journals", named < shortage["over_cap"])
        return Version(extent, picks, groups)

    def check_version(self, reply, version):
        assert {name: reply[name] for name in version.extent} == version.extent
        redraw.check_version(reply, version.picks, version.groups)

    def lines(self, path, query=""):
        return self.client.send("GET", f"{path}/checksums?{query}").decode().splitlines()

    def entries(self, path, query=""):
        entries, start = [], 1
        while start:
            page = self.client.send("GET", f"{path}/manifest?limit=5&from={start}&{query}")
            entries, start = entries + page["entries"], page.get("next")
        return entries

    def check_lists(self, sample, number):
        path, picks = f"{sample.path}/versions/{number}", sample.versions[number - 1].picks
        entries = self.entries(path)
        assert len(entries) == len(picks)
        for position, (entry, (group, article)) in enumerate(zip(entries, picks), 1):
            shown = entry["article"]
            assert (entry["position"], entry["group"]) == (position, f"g{group}")
            assert (shown["id"], shown["title"], shown["sha256"]) == (article.id, f"Paper {article.id}", article.sha256)
            if article.is_withdrawn():
                assert "file" not in shown and shown["withdrawn"]["reason"] == f"Notice {article.withdrawn_in}"
                has_file = [it.id for it in self.articles if it.sha256 == article.sha256 and not it.is_withdrawn()]
                assert [value for name, value in shown["withdrawn"].items() if name == "corrected_by"] == has_file
                self.note("a gap")
                self.note("a corrected gap", has_file)
            else:
                assert "withdrawn" not in shown and shown["file"] == f"{article.id}.pdf"
            if sample.portion_of is not None:
                assert sample.portion_of.setdefault(article.sha256, entry["portion"]) == entry["portion"]

        if sample.portion_of is not None:
            assert [entry["portion"] for entry in entries] == redraw.deal(picks, PORTIONS)

        portions = [] if sample.portion_of is None else [it["name"] for it in PORTIONS]
        for since in range(number + 1):
            start = len(sample.versions[since - 1].picks) if since else 0
            for portion in [None] + portions:
                query = "&".join(f"{name}={value}" for name, value in [("since", since), ("portion", portion)] if value)
                listed = [at for at in range(start, len(picks)) if portion in (None, entries[at].get("portion"))]
                assert self.lines(path, query) == [picks[at][1].checksum_line() for at in listed]
                assert self.entries(path, query) == [entries[at] for at in listed]

        counts = [dict(it, drawn=sum(entry["portion"] == it["name"] for entry in entries)) for it in PORTIONS if portions]
        assert self.client.send("GET", path).get("portions", []) == counts

    def check_repeat(self, sample):
        """Repeats a sample as README.md says to, from nothing but what a reader is shown."""
        shown = self.client.send("GET", sample.path)
        for summary in shown["versions"]:
            path = f"{sample.path}/versions/{summary['version']}"
            cited = self.client.send("GET", path)
            extent = {name: cited[name] for name in ("size", "journal_cap", "edition")}
            if summary["version"] == 1:
                again = self.client.send("POST", "/samples", dict(shown["recipe"], title="Again", **extent))
                if sample.portion_of is not None:
                    self.client.send("PUT", f"/samples/{again['sample']}/split", dict(portions=PORTIONS))
            else:
                again = self.client.send("POST", f"/samples/{again['sample']}/versions", extent)
                self.note("a split sample of several versions", sample.portion_of is not None)
            assert again["fingerprint"] == cited["fingerprint"] == summary["fingerprint"]
            assert again["groups"] == cited["groups"]
            assert self.entries(f"/samples/{again['sample']}/versions/{again['version']}") == self.entries(path)

    def finish(self):
        """Checks everything that the history saved, as it is at the end."""
        for sample in self.samples:
            for number, version in enumerate(sample.versions, 1):
                shown = self.client.send("GET", f"{sample.path}/versions/{number}")
                assert shown["citation"] == version.citation
                self.check_version(shown, version)
                self.check_lists(sample, number)
            self.check_repeat(sample)
            self.check_balanced_saves(sample.recipe)

        for article in self.articles:
            status, body = self.client.call("GET", f"/files/{article.id}.pdf")
            assert status == 410 if article.is_withdrawn() else (status, body) == (200, article.contents)

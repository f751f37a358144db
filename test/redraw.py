"""Draws samples by the method that README.md describes, sharing no code with the server."""
import collections
import dataclasses
import fractions
import hashlib
import math


def sha256(data):
    return hashlib.sha256(data).hexdigest()


def label_key(label):
    return label.strip().lower()


def journal_key(name):
    """This is only right for a corpus that no earlier release uploaded to."""
    return " ".join(name.translate(str.maketrans("ıİ", "ii")).lower().split())


@dataclasses.dataclass
class Article:
    id: int  # also the edition that added it
    contents: bytes
    journal: str
    field: str
    year: int = 2020
    language: str = "en"
    terms: str = "cc0"
    withdrawn_in: float = math.inf  # the first edition that lacks it

    def __post_init__(self):
        self.sha256, self.journal_key = sha256(self.contents), journal_key(self.journal)

    def is_withdrawn(self):
        return self.withdrawn_in != math.inf

    def checksum_line(self):
        return f"{'# withdrawn: ' if self.is_withdrawn() else ''}{self.sha256}  {self.id}.pdf"

    def meets(self, criteria):
        for part, label in ("fields", self.field), ("languages", self.language), ("terms", self.terms):
            if criteria.get(part) and label_key(label) not in map(label_key, criteria[part]):
                return False
        return criteria.get("from_year", 1) <= self.year <= criteria.get("to_year", 9999)


def place_order(shares, size):
    held, total = [0] * len(shares), sum(shares)
    for place in range(1, size + 1):
        below = (g for g, share in enumerate(shares) if held[g] * total < share * place)
        group = min(below, key=lambda g: (held[g] + 1) / shares[g])
        held[group] += 1
        yield group


def draw(corpus, recipe, held, size, journal_cap, edition):
    """Returns the picks, as (group, article) pairs, and the groups that the version should show."""
    groups, only = recipe["groups"], recipe.get("only", {})
    alike = collections.defaultdict(list)  # so that a large corpus isn't searched once for each group
    for it in corpus:
        if it.id <= edition:
            alike[it.field, it.year, it.language, it.terms].append(it)
    members = [[it for kind in alike.values() if kind[0].meets(group["criteria"]) for it in kind] for group in groups]
    queues = [
        sorted(
            (it for it in articles if it.meets(only) and it.withdrawn_in > edition),
            key=lambda it: sha256(f"{recipe['seed']}:{it.sha256}".encode()),
        )
        for articles in members
    ]

    picks, files = list(held), {it.sha256 for _, it in held}
    per_journal = collections.Counter(it.journal_key for _, it in held)
    places, drawn = collections.Counter(), collections.Counter(group for group, _ in held)
    for group in place_order([group["share"] for group in groups], size):
        places[group] += 1
        if drawn[group] >= places[group]:
            continue
        for it in queues[group]:
            if it.sha256 not in files and per_journal[it.journal_key] < journal_cap:
                picks.append((group, it))
                files.add(it.sha256)
                per_journal[it.journal_key] += 1
                drawn[group] += 1
                break

    # A journal is shown as its first article spelled it, and the older journal comes first in a tie.
    first_of_journal = {it.journal_key: it for it in sorted(corpus, key=lambda it: -it.id)}
    picked = {it.id for _, it in picks}
    last_with_file = {it.sha256: it.id for it in sorted(corpus, key=lambda it: it.id) if it.id <= edition}

    def shortage(group):
        causes, capped = dict(excluded=0, withdrawn=0, same_file=0, over_cap=0), collections.Counter()
        for it in members[group]:
            if it.id in picked or it.id != last_with_file[it.sha256]:
                continue
            if it.withdrawn_in <= edition:
                causes["withdrawn"] += 1
            elif not it.meets(only):
                causes["excluded"] += 1
            elif it.sha256 in files:
                causes["same_file"] += 1
            else:
                assert per_journal[it.journal_key] == journal_cap
                causes["over_cap"] += 1
                capped[it.journal_key] += 1
        largest = sorted(capped, key=lambda key: (-capped[key], first_of_journal[key].id))[:5]
        named = [dict(journal=first_of_journal[key].journal, passed_over=capped[key]) for key in largest]
        return dict(causes, empty_places=places[group] - drawn[group], capped_journals=named)

    shown = [dict(name=group["name"], places=places[g], drawn=drawn[g]) for g, group in enumerate(groups)]
    for g, group in enumerate(shown):
        if drawn[g] < places[g]:
            group["shortage"] = shortage(g)
    return picks, shown


def advise(corpus, recipe, held, least, size, journal_cap, edition):
    """Returns a preview's advice, by trying each size and cap from those in `least`. It's only for a small corpus."""
    beyond = len(corpus) + 1  # No size this large is full, and no cap this high is reached.

    def is_full(size, cap):
        return len(draw(corpus, recipe, held, size, cap, edition)[0]) == size

    sizes = range(least["size"], beyond)
    caps = range(least["journal_cap"], least["journal_cap"] + beyond)
    groups = recipe["groups"]
    _, shown = draw(corpus, recipe, held, max(beyond, least["size"]), journal_cap, edition)
    advice = dict(
        largest_full_size=next((it for it in reversed(sizes) if is_full(it, journal_cap)), None),
        limited_by=groups[first_empty_place(groups, shown)[1]]["name"],
        cap_needed=next((it for it in caps if is_full(size, it)), None),
    )
    return {name: value for name, value in advice.items() if value is not None}


def first_empty_place(groups, shown):
    """Returns how many places come before it, and its group, or else None."""
    left = [it["drawn"] for it in shown]
    for place, group in enumerate(place_order([it["share"] for it in groups], sum(it["places"] for it in shown))):
        left[group] -= 1
        if left[group] < 0:
            return place, group


def deal(picks, portions):
    """Returns the name of each pick's portion."""
    total = sum(it["share"] for it in portions)
    overall, by_group, names = collections.Counter(), collections.defaultdict(collections.Counter), []

    def lacks(portion, held):
        return fractions.Fraction(portion["share"], total) * (sum(held.values()) + 1) - held[portion["name"]]

    for group, _ in picks:
        name = max(portions, key=lambda it: 2 * lacks(it, overall) + lacks(it, by_group[group]))["name"]
        overall[name] += 1
        by_group[group][name] += 1
        names.append(name)
    return names


def check_version(version, picks, groups):
    """Compares the server's view of a version with what `draw` returned."""
    assert version["drawn"] == len(picks)
    assert version["gaps"] == sum(it.is_withdrawn() for _, it in picks)
    assert version["fingerprint"] == sha256("".join(it.sha256 + "\n" for _, it in picks).encode())
    for group in version["groups"]:
        if "shortage" in group:
            shortage = group["shortage"]
            has_others = any(shortage[cause] for cause in ("withdrawn", "excluded", "same_file", "over_cap"))
            no_others = f"Edition {version['edition']} of the corpus has no other articles in this group."
            assert shortage.pop("explanation").endswith(no_others) != has_others
    assert version["groups"] == groups, (version["groups"], groups)

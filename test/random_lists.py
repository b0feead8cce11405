#!/usr/bin/env python3
"""Audits random sets of lists in every order. Each report has to be that of one list with all of
their lines, and no order may change a row's status or the exit code.

An argument chooses another seed.
"""
import collections, itertools, random, re, sys
from audits import METHOD, go_mod, offered, run_program, sections_of, write

ROUNDS = 60
rng = random.Random(int(sys.argv[1]) if len(sys.argv) > 1 else 1)

FILES = {
    "go.mod": go_mod(),
    "goroot/VERSION": "go1.24.0\n",
    "box/box.go": f"package box\ntype Box[T any] struct{{}}\nfunc (Box[T]) MarshalJSON{METHOD}\n"
        f"type Day int\nfunc (Day) MarshalJSON{METHOD}\ntype Word string\n",
    "box/label.go": "package box\ntype Label = Word\n",
    **{f"{package}/feed.go": f'package {package}\nimport "m/box"\ntype T struct{{ A int; B {held} }}\n'
       for package, held in [
           ("plain", "int"), ("day", "box.Day"),
           ("word", "box.Box[box.Word]"), ("label", "box.Box[box.Label]"),  # These are one type.
       ]},
}
TYPES = ["m/plain.T", "m/day.T", "m/word.T", "m/label.T"]

# `keys` has each key's pins by its type and then its name. A bare key has none.
List = collections.namedtuple("List", "keys sign_offs")


def text(listed):
    lines = []
    for name, keys in listed.keys.items():
        lines.append(name)
        for key, pins in keys.items():
            lines += [f"  {key} = {pin}" for pin in pins] or [f"  {key}"]
    return "\n".join(lines + listed.sign_offs)


def outcome_of(lists):
    """Returns the exit code and the report."""
    write({f"list{at}": text(listed) for at, listed in enumerate(lists)})
    also = [f"--also=list{at}" for at in range(1, len(lists))]
    result = run_program(*also, approved="list0", go_root="goroot")
    return result.returncode, result.stdout


def some(choices, least=0):
    return rng.sample(choices, rng.randint(least, len(choices)))


def random_list(types):
    def pins(key):
        return rng.choice([[], [], [f"T.{key}"], some([f"T.{key}", "T.Old", "T.Older"], least=1)])

    keys = {name: {key: pins(key) for key in some("ABAXBY", least=2)} for name in some(types)}
    return List(keys, some(sign_offs))


def as_one(lists):
    """A bare key is dropped if any list pins it, so that the pins decide."""
    keys = {}
    for listed in lists:
        for name, own in listed.keys.items():
            for key, pins in own.items():
                keys.setdefault(name, {}).setdefault(key, []).extend(pins)
    return List(keys, [line for listed in lists for line in listed.sign_offs])


def statuses(report):
    """Returns each section's rows without the details, other than whether it's signed off."""
    sections = [section.split("\n") for section in sections_of(report)]
    is_status = re.compile(r"  \S| +signed off$").match
    return {lines[0]: sorted(filter(is_status, lines)) for lines in sections}


write(FILES)
sign_offs = [f"reviewed {name} = {digit * 16}" for name in ["box.Day", "m.Gone"] for digit in "01"]
for name in TYPES:
    sign_offs += offered(outcome_of([List({name: {}}, [])])[1])

exit_codes, both_spellings = collections.Counter(), 0
for _ in range(ROUNDS):
    types = some(TYPES, least=1)
    lists = [random_list(types) for _ in range(rng.randint(2, 3))]
    named = as_one(lists).keys
    has_both = "m/word.T" in named and "m/label.T" in named
    exit_code, report = outcome_of(lists)
    for order in itertools.permutations(lists):
        found = outcome_of(order)
        shown = "\n--\n".join(map(text, order)) + f"\n\n{found}"
        assert (found[0], statuses(found[1])) == (exit_code, statuses(report)), shown
        assert list(statuses(found[1])) == list(as_one(order).keys), shown

        # One list's order would choose between the two spellings, which the lists' order mustn't.
        assert has_both or found == outcome_of([as_one(order)]), shown
    exit_codes[exit_code] += 1
    both_spellings += has_both

seen = f"exit codes {dict(exit_codes)}, and {both_spellings} rounds with both spellings"
assert all(exit_codes[code] for code in [0, 1, 3]) and both_spellings >= 10, f"too few cases: {seen}"
print(seen)

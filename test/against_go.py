#!/usr/bin/env python3
"""Compares the audit of random Go types with what encoding/json really writes for them.

An argument chooses another seed.
"""
import collections, functools, json, pathlib, random, re, shutil, sys
from audits import go, go_mod, run_program, sections_of, write

FAMILIES, FAMILY_SIZE, DEPTH = 250, 6, 5
rng = random.Random(int(sys.argv[1]) if len(sys.argv) > 1 else 1)

PATH = r'(?:"[^"]*"|\S)+'  # As the report writes it.
NAMELESS_TAGS = [None] * 8 + ["-", ",omitempty", "it's"]
TAGS = NAMELESS_TAGS + ["A", "B,omitempty", "a", "-,", "A.B", "*"]
WRAPPERS = ["*%s", "[]%s", "map[string]%s", "*[1]%s", "map[string]*%s", "Box[*%s]", "*struct{ %s }"]
# Fields often cancel in these.
WRAPPERS += ["[]struct{ %s; Box[string]; Unnamed1 }", "map[string]struct{ %s; Lining; Box[Text] }"]
WRAPPERS += ["*[1]struct{ %s; Unnamed1; Unnamed2 }", "map[string]struct{ %s; Unnamed1; Box[Text] }"]
# The last three are never called.
METHODS = [
    'MarshalJSON() ([]byte, error) { return []byte(`"METHOD"`), nil }',
    'MarshalText() ([]byte, error) { return []byte("METHOD"), nil }',
    "MarshalJSON() []byte { return nil }",
    "AppendText([]byte) ([]byte, error) { return nil, nil }",
    "MarshalJSONTo(any) error { return nil }",
]


def field(declaration, tag):
    return declaration if tag is None else f"{declaration} {quote('json:' + quote(tag))}"


def quote(text):
    return json.dumps(text, ensure_ascii=False)


def family(number):
    """Yields the names and declarations of a few types that embed and hold each other."""
    names = [f"{rng.choice('TTt')}{number}x{i}" for i in range(FAMILY_SIZE)]
    has_methods, is_recursive = rng.random() < 0.4, rng.random() < 0.4
    for i, name in enumerate(names):
        earlier = names[:i]
        fields = []
        for field_name in rng.sample(["A", "B", "C", "D", "e"], rng.randint(0, 3)):
            field_type = rng.choice(["string"] * 9 + ["any"])
            if (earlier or is_recursive) and rng.random() < 0.4:
                target = rng.choice(names if is_recursive else earlier)
                by_value = ["%s", "%s", "[1]%s"] if target in earlier else []
                field_type = rng.choice(WRAPPERS + by_value) % target
            fields.append(field(f"{field_name} {field_type}", rng.choice(TAGS)))

        # encoding/json itself panics on a method that's promoted through a nil pointer, or that's
        # on a tagged and unexported field.
        targets = names if is_recursive and not has_methods else earlier
        for target in rng.sample(targets, min(len(targets), rng.randint(0, 3))):
            star = rng.choice(["", "*"]) if target in earlier else "*"
            tags = NAMELESS_TAGS if has_methods and target[0] == "t" else NAMELESS_TAGS + TAGS
            alias = rng.choice(["", "", "Alias"]) if target in earlier else ""
            fields.append(field(star + alias + target, rng.choice(tags)))
        if rng.random() < 0.2:
            fields.append(rng.choice(["Box[string]", "*Box[Text]", "Unnamed1", "Unnamed2"]))

        rng.shuffle(fields)
        source = f"type {name} struct {{ {'; '.join(fields)} }}\ntype Alias{name} = {name}\n"
        if has_methods and rng.random() < 0.4:
            source += f"func ({rng.choice(['', '*'])}{name}) {rng.choice(METHODS)}\n"
        yield name, source


def write_module():
    """Returns the names of the types."""
    sources = dict(pair for number in range(FAMILIES) for pair in family(number))
    characters = [*range(0x250), 0x663, 0x20AC, 0x4E2D, 0xA7CB, 0x1F600]
    fields = [field(f"F{code} string", f"x{chr(code)}y") for code in characters]
    sources["EveryTag"] = f"type EveryTag struct {{ {'; '.join(fields)} }}\n"

    shutil.copytree(pathlib.Path(__file__).parent / "probe", "module/probe")
    main = f"""package main
import "random/probe"
type Text = string
type Lining struct {{ D string }}
type Box[T any] struct {{ Lining; C T }}
type Unnamed1 = struct {{ Lining; B string }}
type Unnamed2 = struct {{ Lining; B Text }}
{"".join(sources.values())}
func main() {{ probe.Print({DEPTH}, {", ".join(f"new({name})" for name in sources)}) }}
"""
    write({"go.mod": go_mod("random"), "main.go": main}, "module")
    return list(sources)


def steps(path):
    return tuple(re.findall(r'"[^"]*"|\[\]|[^.\[]+', "" if "whole value" in path else path))


def step_for(key):
    if key == "MAP KEY":
        return "*"
    return key if re.fullmatch(r"[\w@$:-]+", key) else f'"{key}"'


def target_of(type_id):
    return types[type_id]["Elem"] if types[type_id]["Kind"] == "ptr" else type_id


# `declaration` is the struct that declares the field, and its name there. A lower rank is better.
Contender = collections.namedtuple("Contender", "chain declaration type_id rank")


@functools.cache
def lift(struct_id, passed=()):
    """Tries every route through a struct's embedded structs that doesn't go round in a circle.

    Returns the fields that want each name, and the embedded structs.
    """
    wanted, embedded = collections.defaultdict(list), set()
    for field in types[struct_id]["Fields"]:
        name, tag, target = field["Name"], field["TagName"], target_of(field["Type"])
        embeds_struct = field["IsEmbedded"] and types[target]["Kind"] == "struct"
        if field["IsSkipped"] or not (field["IsExported"] or embeds_struct):
            continue
        if tag or not embeds_struct:
            rank = (len(passed), not tag)
            wanted[tag or name].append(Contender(f".{name}", (struct_id, name), field["Type"], rank))
            continue
        embedded.add(target)
        if target not in (*passed, struct_id):
            lifted, deeper = lift(target, (*passed, struct_id))
            embedded |= deeper
            for key, rivals in lifted.items():
                wanted[key] += [rival._replace(chain=f".{name}{rival.chain}") for rival in rivals]
    return wanted, embedded


def follow(type_id, origin):
    """Yields the struct and the field for each name in a chain such as T.A.B."""
    for name in origin.split(".")[1:]:
        while types[type_id]["Kind"] != "struct":
            type_id = types[type_id]["Elem"]
        [field] = [field for field in types[type_id]["Fields"] if field["Name"] == name]
        yield type_id, field
        type_id = field["Type"]


class Section:
    """What the report says of one type."""

    def __init__(self, text, root):
        self.root, self.origins, self.repeats, self.reviews = root, {}, {}, set()
        self.lost, self.hidden = collections.defaultdict(list), collections.defaultdict(list)
        self.routes, self.visited = [], set()
        for line in text.split("\n")[1:]:
            if row := re.match(rf"  (\w+) +(\(whole value\)|{PATH}) +(\S+)", line):
                status, path = row[1], steps(row[2])
                seen[status] += 1
                if status == "UNAPPROVED":
                    assert path not in self.origins, f"{path} is listed twice"
                    self.origins[path] = row[3]
                    self.routes.append((row[3], []))
                elif status == "REVIEW":
                    self.reviews.add(path)
                else:
                    {"lost": self.lost, "hidden": self.hidden}[status][path].append(row[3])
            elif repeat := re.match(r" +repeats the keys of (.*)", line):
                del self.origins[path]
                self.repeats[path[:-1]] = steps(repeat[1])
            elif through := re.match(r" +through (\w+ \w+) \(main\.go:\d+\)$", line):
                self.routes[-1][1].append(through[1])

    def check(self, document, name):
        real_keys = set(self.walk(document, (), False))
        assert not self.lost.keys() & real_keys, "a lost key appears"
        for path, origin in self.origins.items():
            assert path in real_keys or origin.count(".") > DEPTH, f"{path} doesn't appear"

        for origin, shown in self.routes:
            fields = [field for _, field in follow(self.root, origin)][:-1]
            route = [f"{'embedded' if f['IsEmbedded'] else 'field'} {f['Name']}" for f in fields]
            assert shown == route, f"{origin} is reached through {route}"

        self.check_value(document, self.root, (), name)
        for path, origins in self.lost.items():
            assert path in self.visited or origins[0].count(".") > DEPTH, f"{path} isn't lost"

    def check_value(self, value, type_id, path, chain):
        """Checks the reviews and the dropped fields for a value whose Go type is known."""
        kind, inner = types[type_id]["Kind"], types[type_id]["Elem"]
        if value is None:
            return
        if kind == "ptr":
            return self.check_value(value, inner, path, chain)

        is_expanded = value != "METHOD" and path not in self.repeats
        used = {type_id} | (lift(type_id)[1] if is_expanded else set())
        needs_review = kind == "interface" or any(types[each]["HasMethod"] for each in used)
        assert (path in self.reviews) == needs_review, f"{path} needs review: {needs_review}"
        seen["interface"] += kind == "interface"
        if not is_expanded:
            return

        if kind in ["slice", "array"]:
            self.check_value(value[0], inner, path + ("[]",), chain)
        elif kind == "map":
            self.check_value(value["MAP KEY"], inner, path + ("*",), chain)
        for key, rivals in lift(type_id)[0].items():
            self.check_name(value, key, rivals, path + (step_for(key),), chain)

    def check_name(self, parent, key, rivals, path, chain):
        """Checks the fields that want one name. The encoder has decided whether one gets it."""
        best_rank = min(rival.rank for rival in rivals)
        best = {chain + rival.chain: rival for rival in rivals if rival.rank == best_rank}
        if key in parent:
            listed = [self.origins[path]]
        elif min(best).count(".") <= DEPTH:
            listed = self.lost.get(path, [])
            assert len(listed) >= 2, f"{path} doesn't appear, and isn't listed as lost"
            seen["lost in an array"] += "[]" in path
            seen["lost in a map"] += "*" in path
        else:
            return  # The probe may have left it empty.

        self.visited.add(path)
        assert set(listed) <= best.keys(), f"{path} is wanted most by {list(best)}"
        assert self.declarations(listed) == {rival.declaration for rival in best.values()}, \
            f"one of {list(best)} isn't listed"
        everything = self.declarations(listed + self.hidden.get(path, []))
        assert everything == {rival.declaration for rival in rivals}, f"{path} has other rivals"
        if key in parent:
            self.check_value(parent[key], best[listed[0]].type_id, path, listed[0])

    def declarations(self, origins):
        ends = [list(follow(self.root, origin))[-1] for origin in origins]
        return {(struct_id, field["Name"]) for struct_id, field in ends}

    def walk(self, value, path, is_repeat):
        """Checks that the report covers a value, and yields the paths of its keys."""
        if path in self.repeats:
            seen["repeat"] += 1
            path, is_repeat = self.repeats[path], True
        if value == "METHOD":
            seen["method"] += 1
            assert path in self.reviews, f"{path} isn't marked for review"
        elif isinstance(value, str) and not is_repeat:
            assert self.origins[path] == value, f"{path} really comes from {value}"
        elif isinstance(value, list):
            yield from self.walk(value[0], path + ("[]",), is_repeat)
        elif isinstance(value, dict):
            for key, inner in value.items():
                below = path + (step_for(key),)
                assert below in self.origins, f"{below} appears, and isn't reported"
                if not is_repeat:
                    yield below
                yield from self.walk(inner, below, is_repeat)


def check_approving(names, sections):
    """Copies about half of the keys from the report to the list, and expects just those to pass."""
    lines, expected = [], []
    for name, section in zip(names, sections):
        lines.append(f"random.{name}\n")
        for key in re.findall(f"^  UNAPPROVED +({PATH})", section, re.MULTILINE):
            status = rng.choice(["approved", "UNAPPROVED"])
            expected.append((status, key))
            if status == "approved":
                lines.append(f"  {key}\n")

    report = report_for("".join(lines))
    found = re.findall(f"^  (approved|UNAPPROVED|unused) +({PATH})", report, re.MULTILINE)
    for row, expected_row in zip(found, expected, strict=True):
        assert row == expected_row, f"expected {expected_row}, and found {row}"


def check_pinning(sections):
    """Pins each key to origins from the report, its own or others', and predicts every row."""
    lines, expected = [], []
    for heading, *rows in map(rows_of, sections):
        lines.append(heading)
        expected.append(heading)
        own_pins = {row: pin_of(row) for row in rows if row.startswith("UNAPPROVED ")}
        all_pins = list(own_pins.values())
        for row in rows:
            if own := own_pins.get(row):
                near = [own, own[:-1], own.swapcase(), *rng.choices(all_pins, k=2)]
                pins = [pin for pin in rng.choices(near, k=rng.randint(0, 3)) if pin]
                key = re.match(f"UNAPPROVED ({PATH})", row)[1]
                lines += [f"  {key}{rng.choice(['=', ' = '])}{pin}" for pin in pins]
                if own in pins:
                    seen["pin matched"] += 1
                    row = re.sub(r"\nthrough .*", "", row.replace("UNAPPROVED", "approved", 1))
                elif pins:
                    seen["no pin matched"] += 1
                    row += "".join(f"\napproved only for {pin}" for pin in dict.fromkeys(pins))
            expected.append(row)

    found = [row for section in sections_of(report_for("\n".join(lines))) for row in rows_of(section)]
    for row, expected_row in zip(found, expected, strict=True):
        assert row == expected_row, f"expected {expected_row}, and found {row}"


def rows_of(section):
    """Returns the heading, and then each row with its detail lines, without their padding."""
    rows = re.split(r"\n  (?=\S)", section)
    return [re.sub(" +", " ", row).replace("\n ", "\n") for row in rows]


def pin_of(row):
    repeat = re.search(r"\nrepeats the keys of (.*)", row)
    return (repeat or re.match(rf"UNAPPROVED {PATH} (\S+)", row))[1]


def report_for(approved):
    write({"approved": approved}, "module")
    result = run_program(folder="module")
    assert result.returncode == 1, f"exited with {result.returncode}: {result.stderr}"
    return result.stdout


seen = collections.Counter()
names = write_module()
*documents, table = go("run", ".", folder="module").strip().split("\n")
types, roots = json.loads(table)["Types"], json.loads(table)["Roots"]
sections = sections_of(report_for("".join(f"random.{name}\n" for name in names)))
for name, root, document, section in zip(names, roots, documents, sections, strict=True):
    try:
        Section(section, root).check(json.loads(document), name)
    except AssertionError as problem:
        sys.exit(f"{name}: {problem}\n{section[:4000]}\n{document[:4000]}")

check_approving(names, sections)
check_pinning(sections)
for kind in [
    "UNAPPROVED", "lost", "lost in an array", "lost in a map", "hidden", "repeat", "method",
    "interface", "pin matched", "no pin matched",
]:
    assert seen[kind] >= 100, f"too few cases of {kind}: {seen}"
print(dict(seen))

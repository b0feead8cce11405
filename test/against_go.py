#!/usr/bin/env python3
"""Compares the audit of random Go types with what encoding/json really writes for them.

An argument chooses another seed.
"""
import collections, json, os, pathlib, random, re, shutil, subprocess, sys

FAMILIES, FAMILY_SIZE, DEPTH = 250, 6, 5
rng = random.Random(int(sys.argv[1]) if len(sys.argv) > 1 else 1)

NAMELESS_TAGS = [None] * 8 + ["-", ",omitempty", "it's"]
TAGS = NAMELESS_TAGS + ["A", "B,omitempty", "a", "-,", "A.B", "*"]
WRAPPERS = ["*%s", "[]%s", "map[string]%s", "*[1]%s", "map[string]*%s", "Box[*%s]", "*struct{ %s }"]
# The last two are never called.
METHODS = [
    'MarshalJSON() ([]byte, error) { return []byte(`"METHOD"`), nil }',
    'MarshalText() ([]byte, error) { return []byte("METHOD"), nil }',
    "MarshalJSON() []byte { return nil }",
    "AppendText([]byte) ([]byte, error) { return nil, nil }",
]


def field(declaration, tag):
    return declaration if tag is None else f"{declaration} {quote('json:' + quote(tag))}"


def quote(text):
    return json.dumps(text, ensure_ascii=False)


def family(number):
    """Yields the names and declarations of a few types that embed and hold each other."""
    names = [f"{rng.choice('TTt')}{number}x{i}" for i in range(FAMILY_SIZE)]
    has_methods, is_recursive = rng.random() < 0.4, rng.random() < 0.4
    for i, name in enumerate(names):
        earlier = names[:i]
        fields = []
        for field_name in rng.sample(["A", "B", "C", "D", "e"], rng.randint(0, 3)):
            field_type = "string"
            if (earlier or is_recursive) and rng.random() < 0.4:
                target = rng.choice(names if is_recursive else earlier)
                by_value = ["%s", "%s", "[1]%s"] if target in earlier else []
                field_type = rng.choice(WRAPPERS + by_value) % target
            fields.append(field(f"{field_name} {field_type}", rng.choice(TAGS)))

        # encoding/json itself panics on a method that's promoted through a nil pointer, or that's
        # on a tagged and unexported field.
        targets = names if is_recursive and not has_methods else earlier
        for target in rng.sample(targets, min(len(targets), rng.randint(0, 3))):
            star = rng.choice(["", "*"]) if target in earlier else "*"
            tags = NAMELESS_TAGS if has_methods and target[0] == "t" else NAMELESS_TAGS + TAGS
            alias = rng.choice(["", "", "Alias"]) if target in earlier else ""
            fields.append(field(star + alias + target, rng.choice(tags)))
        if rng.random() < 0.2:
            fields.append(rng.choice(["Box[string]", "*Box[Text]", "Unnamed1", "Unnamed2"]))

        rng.shuffle(fields)
        source = f"type {name} struct {{ {'; '.join(fields)} }}\ntype Alias{name} = {name}\n"
        if has_methods and rng.random() < 0.4:
            source += f"func ({rng.choice(['', '*'])}{name}) {rng.choice(METHODS)}\n"
        yield name, source


def write_module():
    """Returns the names of the types."""
    types = dict(pair for number in range(FAMILIES) for pair in family(number))
    characters = [*range(0x250), 0x663, 0x20AC, 0x4E2D, 0xA7CB, 0x1F600]
    fields = [field(f"F{code} string", f"x{chr(code)}y") for code in characters]
    types["EveryTag"] = f"type EveryTag struct {{ {'; '.join(fields)} }}\n"

    os.mkdir("module")  # Go ignores a go.mod that's directly in TMPDIR, where a script starts.
    os.chdir("module")
    shutil.copytree(pathlib.Path(__file__).parent / "probe", "probe")
    pathlib.Path("go.mod").write_text("module random\n\ngo 1.24\n")
    pathlib.Path("approved").write_text("".join(f"random.{name}\n" for name in types))
    pathlib.Path("main.go").write_text(f"""package main
import "random/probe"
type Text = string
type Lining struct {{ D string }}
type Box[T any] struct {{ Lining; C T }}
type Unnamed1 = struct {{ Lining; B string }}
type Unnamed2 = struct {{ Lining; B Text }}
{"".join(types.values())}
func main() {{ probe.Print({DEPTH}, {", ".join(f"new({name})" for name in types)}) }}
""", encoding="utf-8")
    return list(types)


def steps(path):
    return tuple(re.findall(r'"[^"]*"|\[\]|[^.\[]+', "" if "whole value" in path else path))


def step_for(key):
    if key == "MAP KEY":
        return "*"
    return key if re.fullmatch(r"[\w@$:-]+", key) else f'"{key}"'


class Section:
    """What the report says of one type."""

    def __init__(self, text):
        self.origins, self.repeats, self.reviews, self.lost = {}, {}, set(), set()
        for line in text.split("\n")[1:]:
            if row := re.match(r'  (\w+) +(\(whole value\)|(?:"[^"]*"|\S)+) +(\S+)', line):
                status, path = row[1], steps(row[2])
                seen[status] += 1
                if status == "UNAPPROVED":
                    assert path not in self.origins, f"{path} is listed twice"
                    self.origins[path] = row[3]
                elif status == "REVIEW":
                    self.reviews.add(path)
                elif status == "lost":
                    self.lost.add(path)
            elif repeat := re.match(r" +repeats the keys of (.*)", line):
                del self.origins[path]
                self.repeats[path[:-1]] = steps(repeat[1])

    def check(self, document):
        real_keys = set(self.walk(document, (), False))
        assert not self.lost & real_keys, "a lost key appears"
        for path, origin in self.origins.items():
            assert path in real_keys or origin.count(".") > DEPTH, f"{path} doesn't appear"

    def walk(self, value, path, is_repeat):
        """Checks that the report covers a value, and yields the paths of its keys."""
        if path in self.repeats:
            seen["repeat"] += 1
            path, is_repeat = self.repeats[path], True
        if value == "METHOD":
            seen["method"] += 1
            assert path in self.reviews, f"{path} isn't marked for review"
        elif isinstance(value, str) and not is_repeat:
            assert self.origins[path] == value, f"{path} really comes from {value}"
        elif isinstance(value, list):
            yield from self.walk(value[0], path + ("[]",), is_repeat)
        elif isinstance(value, dict):
            for key, inner in value.items():
                below = path + (step_for(key),)
                assert below in self.origins, f"{below} appears, and isn't reported"
                if not is_repeat:
                    yield below
                yield from self.walk(inner, below, is_repeat)


def output_of(*command, exit_code=0):
    result = subprocess.run(command, stdout=subprocess.PIPE, encoding="utf-8")
    assert result.returncode == exit_code, f"{command} exited with {result.returncode}"
    return result.stdout.strip()


seen = collections.Counter()
names = write_module()
documents = output_of("go", "run", ".").split("\n")
go_root = output_of("go", "env", "GOROOT")
report = output_of(os.environ["PROGRAM"], ".", "approved", "--goroot", go_root, exit_code=1)
for name, document, section in zip(names, documents, report.split("\n\n")[:-1], strict=True):
    try:
        Section(section).check(json.loads(document))
    except AssertionError as problem:
        sys.exit(f"{name}: {problem}\n{section[:4000]}\n{document[:4000]}")

for kind in ["UNAPPROVED", "lost", "hidden", "repeat", "method"]:
    assert seen[kind] >= 100, f"too few cases of {kind}: {seen}"
print(dict(seen))

#!/usr/bin/env python3
"""Spreads random types over many files, and predicts each one's stamp from what its declaration
and its encoding methods were made to name. Then it signs them all off, and expects an edit to make
just the reviews that cover its file due.

An argument chooses another seed.
"""
import collections, hashlib, os, pathlib, random, re, sys
from audits import go_mod, run_program, sections_of, write

PACKAGES, TYPES_EACH, FILES_EACH, EDITS = 4, 100, 60, 25
rng = random.Random(int(sys.argv[1]) if len(sys.argv) > 1 else 1)

# Any type can be written in these, even one that leads back to the type that's being declared.
WRAPPERS = ["*%s", "[]%s", "map[string]%s", "map[*%s]error", "chan %s", "func(%s)", "func() *%s"]
WRAPPERS += ["interface{ Get() %s }", "[2]*%s", "struct{ hidden *%s }"]
FIELDS = ["F%d %s", "f%d %s", 'F%d %s `json:"-"`', "T%d %s"]  # The last is spelled like a type.
ENCODING_METHODS = ["MarshalJSON", "MarshalText", "MarshalJSONTo", "AppendText"]
STATEMENTS = [
    "var _ %s", "_ = new(%s)", "_ = (*%s)(nil)", "_ = []%s{}", "_ = any(nil).(%s)", "_ = func(%s) {}",
    "switch any(nil).(type) { case %s: }", "{ type wire struct{ F %s } }", "_ = atomic.Pointer[%s]{}",
    "defer func() { for range make(chan %s) {} }()", "_ = map[any]any{new(%s): nil}",
    "_ = struct{ F any }{F: new(%s)}.F", "{ var _ bytes.Buffer; var _ %s }",
]
IMPORTS = {"atomic": "sync/atomic", "bytes": "bytes", **{f"p{n}": f"m/p{n}" for n in range(PACKAGES)}}

sources = collections.defaultdict(str)
own_files, named = collections.defaultdict(set), collections.defaultdict(set)


def put(package, text):
    file = f"p{package}/{rng.choice('fF')}{rng.randrange(FILES_EACH // 2)}.go"
    sources[file] += text + "\n"
    return file


def declare(package, number):
    """Returns whether the type has an encoding method."""
    this = (package, number)

    def mention(numbers, is_covered=True):
        home = rng.randrange(package) if package and rng.random() < 0.2 else package
        other = rng.choice(numbers)
        if is_covered:
            named[this].add((home, other))
        return f"T{other}" if home == package else f"p{home}.T{other}"

    # Go refuses a cycle of aliases, so an alias names only earlier types.
    earlier, is_alias = range(number), number > 0 and rng.random() < 0.2
    if number > 0 and rng.random() < 0.2:
        body, can_have_methods = mention(earlier), False  # It may come to a pointer or an interface.
    else:
        numbers = earlier if is_alias else range(TYPES_EACH)
        fields = [
            rng.choice(FIELDS) % (at, rng.choice(WRAPPERS) % mention(numbers))
            for at in range(rng.choice([0, 0, 1, 1, 2]))
        ]
        body, can_have_methods = f"struct{{ {'; '.join(fields)} }}", not is_alias
    own_files[this].add(put(package, f"type T{number} {'= ' if is_alias else ''}{body}"))

    methods = rng.sample([*ENCODING_METHODS, "String"], rng.randint(0, 2) if can_have_methods else 0)
    for method in methods:
        receiver, statements = f"{rng.choice(['', '*'])}T{number}", ["return nil, nil"]
        if rng.random() < 0.4:
            statements.insert(0, rng.choice(STATEMENTS) % mention(range(TYPES_EACH), method != "String"))
        if rng.random() < 0.2:
            helper = f"help{method}{number}"
            put(package, f"func {helper}() {{ var _ {mention(range(TYPES_EACH), is_covered=False)} }}")
            statements.insert(0, f"{helper}()")
        file = put(package, f"func ({receiver}) {method}() ([]byte, error) {{ {'; '.join(statements)} }}")
        if method != "String":
            own_files[this].add(file)
    return any(method != "String" for method in methods)


def covered(start):
    found = {start}
    while more := {other for each in found for other in named[each]} - found:
        found |= more
    return sorted({file for each in found for file in own_files[each]})


def sha256(text):
    return hashlib.sha256(text.encode()).hexdigest()


def stamp(files):
    lines = [f"{sha256(pathlib.Path(file).read_text())}  {file}\n" for file in files]
    return sha256("".join(lines))[:16]


def check_endings(sign_offs, due):
    """Audits every type that has a method, and compares the ending of its own review."""
    published = [f"m/{name}\n" for name in covers]
    lines = [f"reviewed {name} = {digits}\n" for name, digits in sign_offs.items()]
    write({"approved": "".join(published + lines)})
    sections = sections_of(run_program().stdout)
    for (name, files), section in zip(covers.items(), sections, strict=True):
        expected = ["signed off"] if name not in due else [
            f"covers {', '.join(files)}",
            *([f"signed off only for {sign_offs[name]}"] if sign_offs else []),
            f"to sign off: reviewed {name} = {stamp(files)}",
        ]
        row = re.search(r"\n  REVIEW +\(whole value\).*((\n   .*)+)", section)[1]
        details = [line.strip() for line in row.split("\n")[1:] if " has the method " not in line]
        assert details == expected, f"expected {expected} in\n{section}"


types = [(package, number) for package in range(PACKAGES) for number in range(TYPES_EACH)]
covers = {f"p{each[0]}.T{each[1]}": each for each in types if declare(*each)}
covers = {name: covered(each) for name, each in covers.items()}

write({"go.mod": go_mod()})
for file, text in sources.items():
    imports = "".join(f'import "{path}"\n' for name, path in IMPORTS.items() if f"{name}." in text)
    write({file: f"package {os.path.dirname(file)}\n{imports}{text}"})

check_endings({}, due=covers)
sign_offs = {name: stamp(files) for name, files in covers.items()}
check_endings(sign_offs, due=[])

came_due = 0
for file in rng.sample(sorted(sources), EDITS):
    before = pathlib.Path(file).read_text()
    write({file: before + "\n"})
    due = [name for name, files in covers.items() if file in files]
    check_endings(sign_offs, due)
    write({file: before})
    came_due += len(due)

seen = f"{len(covers)} types, and {came_due} reviews that came due"
assert len(covers) >= 100 and came_due >= 50, f"too few cases: {seen}"
print(seen)

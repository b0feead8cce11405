#!/usr/bin/env python3
"""Checks that no sign-off clears a feed whose keys or method C could change.

It makes random types that embed Go's types and C's, and runs the real encoder on them with three
C headers. If all of a feed's reviews can be signed off, then it has to come out the same with each,
and the report has to show the method and the keys that were written. An argument chooses another seed.
"""
import collections, random, re, sys
from audits import go, go_mod, offered, run_program, sections_of, write

rng = random.Random(int(sys.argv[1]) if len(sys.argv) > 1 else 1)
HEADERS = [
    "typedef int thing; typedef int bare;",
    "typedef struct { int Secret; } thing; typedef struct { int Secret; } bare;",
    "typedef _GoString_ thing; typedef struct { int MarshalJSON, MarshalText; } bare;",
]
METHOD_SETS = [[], ["JSON"], ["Text"], ["*JSON"], ["*Text"], ["JSON", "Text"], ["*JSON", "Text"]]
MAIN = """package main
import ("encoding/json"; "fmt"; "reflect")
func fill(v reflect.Value) {
	switch v.Kind() {
	case reflect.Pointer:
		v.Set(reflect.New(v.Type().Elem()))
		fill(v.Elem())
	case reflect.Struct:
		for i := range v.NumField() { fill(v.Field(i)) }
	case reflect.Map:
		key := reflect.New(v.Type().Key()).Elem()
		fill(key)
		v.Set(reflect.MakeMap(v.Type()))
		v.SetMapIndex(key, reflect.ValueOf(0))
	}
}
func show[T any]() {
	var value T
	fill(reflect.ValueOf(&value).Elem())
	text, _ := json.Marshal(value)
	fmt.Printf("%%s\\n", text)
}
func main() { %s }
"""
source, types, generics = [], [], []


def declare(body, methods, is_generic=False):
    """Each method writes its own name."""
    name = f"T{len(source)}"
    text = f"type {name}{'[T any]' if is_generic else ''} {body}\n"
    for method in methods:
        receiver = f"{'*' if '*' in method else ''}{name}{'[T]' if is_generic else ''}"
        method = f"Marshal{method.strip('*')}"
        written = f'"{name}.{method}"' if method == "MarshalJSON" else f"{name}.{method}"
        text += f"func ({receiver}) {method}() ([]byte, error) {{ return []byte(`{written}`), nil }}\n"
    source.append(text)
    (generics if is_generic else types).append(name)


def embedding():
    fields = []
    for name in rng.sample(types + generics, rng.randint(1, 3)):
        argument = rng.choice(["[int]", "[C.int]"]) if name in generics else ""
        tag = rng.choice(["", "", "", "", '`json:"-"`', f'`json:"{name}"`'])
        fields.append(f"{rng.choice(['', '', '*'])}{name}{argument} {tag}")
    return f"struct {{ {'; '.join(fields)}; Note{len(source)} int }}"


for methods in METHOD_SETS:
    declare("C.bare", [])  # Its fields may have the methods' names.
    for body in ["struct{}", "struct{}", "C.thing", "C.int", "[C.N]int"]:
        declare(body, methods)
    declare("struct{}", methods, is_generic=True)
    declare(f"struct {{ {generics[-1]}[T] }}", [], is_generic=True)
for _ in range(600):
    body = embedding() if rng.random() < 0.85 else f"{rng.choice(generics)}[C.int]"
    declare(body, rng.choice([[]] * 7 + METHOD_SETS))

uses = {"Value": "struct { F %s }", "Address": "struct { F *%s }", "Key": "map[%s]int"}
feeds = {use + name: body % name for name in types for use, body in uses.items()}
declarations = "".join(source) + "".join(f"type {name} {body}\n" for name, body in feeds.items())
main = MAIN % "; ".join(f"show[{name}]()" for name in feeds)
approved = "".join(f"m.{name}\n" for name in feeds)
write({"go.mod": go_mod(), "approved": approved, "main.go": main}, "module")

outputs = []
for header in HEADERS:
    write({"types.go": f'package main\n// enum {{ N = 1 }}; {header}\nimport "C"\n{declarations}'}, "module")
    outputs.append(go("run", "-gcflags=-N -l", ".", folder="module", CGO_ENABLED="1").splitlines())

sections = sections_of(run_program(folder="module", CGO_ENABLED="1").stdout)
problems, seen = [], collections.Counter()
for name, section, *written in zip(feeds, sections, *outputs, strict=True):
    can_pass = section.count("  REVIEW  ") == len(offered(section))
    seen[can_pass, len(set(written)) == 1] += 1
    if not can_pass:
        continue

    named = {".".join(each) for each in re.findall(r"method \(\*?main\.(\w+)\S*\)\.(\w+)", section)}
    listed = set(re.findall(r"UNAPPROVED +\S*?(\w+) ", section))
    methods, keys = (set(re.findall(form, written[0])) for form in [r"T\d+\.\w+", r'"([A-Z]\w*)":'])

    # The review of a map's key ends at a MarshalJSON, with or without C, though MarshalText writes
    # the keys. README.md gives that as a limit.
    is_cut_short = name.startswith("Key") and re.search(r"MarshalJSON \S+\n", section)
    if len(set(written)) > 1 or not written[0] or not keys <= listed or not (methods <= named or is_cut_short):
        problems.append(f"{section}\nwas encoded as {written}")

if problems:
    sys.exit("\n".join([*problems, f"{len(problems)} of {len(feeds)} feeds can pass wrongly"]))
assert seen[True, True] >= 300 and seen[False, False] >= 100, f"too few cases: {seen}"

# Notes

## Open questions about the spec
- Should a type be barred from sign-off if one of its arguments is written with a name from C? In `Box[[]Pair[C.int, Item]]`, go/types forgets Pair and Item, so a new field in Item leaves the stamp as it was. For now it can be signed off, since its details don't say that it comes from C, and that part of the argument counts as one of C's types, which have no file.

## Rules that must always hold
1. Every key that my feed can show is listed with the field that it comes from, or lies under something that's marked for review.
2. Every key that's missing from the approved list is reported, with the chain of fields that exposes it.
3. When fields compete for a name, the shallowest gets it, and then the tagged one. No name goes to two fields.
4. Fields that cancel each other are listed as lost, and no deeper field takes their place.
5. A type with its own encoding method is always marked for review, whatever the approved list says.
6. An audit never passes while a key is unapproved, a review is due, or the source couldn't be read in full.
7. A key that I've pinned is approved exactly when one of its pins matches. Otherwise it's reported with its chain, and the audit fails.
8. No pin removes a key, a lost or hidden field, or a review from the report.
9. A review is signed off exactly when it's one that can be, and the list has its type with today's stamp. If a covered file changes, joins or leaves, it's due again, and the audit doesn't pass.
10. No sign-off removes a row, changes a key's status, or clears another type's review.

## Other rules that a user would notice
- The approved list names the published types, so a feed whose type isn't on it isn't audited.
- The encoder is Go's `encoding/json`, and not `encoding/json/v2` or a third party's.
- Reviews that are still due, with no unapproved key, exit with 3.
- Lost fields, hidden fields, unused approvals and unused sign-offs are listed, but don't change the exit code.
- Keys are compared exactly, including their case. Each published type has its own approvals.
- A bare key approves whichever field has it. A pin follows the line's first `=` outside a quoted name, and is the rest of the line, trimmed, so a `#` there starts no comment. It belongs to one published type and one key, and not to the keys inside it.
- A pin matches if it's exactly the key's origin as the report prints it, without the file and line, or for a `**`, what's printed after "repeats the keys of". So it spells the type as the list does, and quotes a name only where the report does.
- A key may be pinned on several lines. If none matches, it's UNAPPROVED and not unused, and its details end with `approved only for PIN` for each distinct pin, in the list's order. A pinned key that isn't found has one unused row.
- An empty pin is refused, and so is a key that's both pinned and bare under one type. The message names the first line at fault.
- A sign-off is an unindented line: `reviewed`, spaces or tabs, a type, the line's last `=`, and a stamp of 16 lowercase hex digits. If it lacks one of those, it's refused by its line. `reviewed.Permit` still names a published type.
- A sign-off's type is compared exactly with the name in a review's details. So types from two packages with one name share their lines, and each needs its own stamp among them.
- A review can be signed off if its type is a named one, and its details don't say that it's an interface, can't be encoded, or comes from or depends on C. What a method that's always called leaves out of the details doesn't count.
- A declaration names each type that's written in it, even in a constraint, a function's signature or an array's length, or beside a name from C. A constant isn't a type, so its file isn't covered.
- An alias is covered if a covered declaration names it, or if it's among the arguments in the review's name for the type. Instances that differ only by aliases are one type, with the name and the stamp of the first that's found.
- Two covered files may have the same printed name, as one in the module and one in GOROOT may. Each has its own line in the stamp, even if their bytes are the same.
- A review that could be signed off but isn't ends with `covers FILES`, then `signed off only for OLD` for each distinct stamp of its type, in the list's order, and then the line to add.
- The summary counts rows, and not types, both as due and as signed off. A listed type with no row that could be signed off has one `unused sign-off` line above it, in the list's order. One whose stamps are only out of date isn't unused.
- Every route to a field is a key of its own, even where types point to each other a lot.
- Unnamed structs that are written alike may show the first one's file and line.
- A field with `omitempty` or `omitzero` counts as published.
- The encoding methods are MarshalJSON, MarshalText, MarshalJSONTo and AppendText, whether a type declares one or gets it by embedding, and even if its signature is wrong.
- A type's fields aren't listed where its method is sure to be called. They're listed, beside the review, where it may not be, as for a pointer receiver on a value with no address. A published type is assumed to be passed by value.
- A struct that's embedded twice at one depth loses its own fields, but the fields that it embeds are published, and listed once, by the first route. That's what `encoding/json` does.
- An embedded type from C is taken to be a struct whose fields and methods aren't known. So the object that embeds it, at any depth, is marked for review, whatever its tag and whether or not it's exported. A Go type that's written with a name from C, as in `Box[C.int]` or `[C.N]Permit`, counts as one from C.
- Approving a `**` approves, at every deeper level, the keys that are approved for the object that it repeats.
- A generic type is named with its arguments, as in `example.gov/portal/feed.Page[Permit]`. An argument from another package needs an alias in this one.
- A syntax error, a type error outside a function's body or a missing import stops the audit, if it's in a published type's package or in any that it imports. Test files aren't read.
- A declaration that can't be checked without C stops the audit.
- A workspace that needs another module stops the audit.
- A GOOS and GOARCH that Go can't build for stop the audit. So do `-overlay` or `-modfile` in GOFLAGS, `jsonv2` in GOEXPERIMENT, and a `--goroot` with no VERSION file. The spelling of tags, experiments and processor levels isn't checked.
- `--tags` takes the place of any tags in GOFLAGS. If it's repeated, the lists add up, where the go command keeps only the last.
- An audit that needs a vendored package stops if vendor/modules.txt is missing or disagrees with go.mod, if a go.work applies, or if GOFLAGS has `-mod=mod` or `-mod=readonly` while a module is replaced by a folder.
- An import path that's in two of the module, its vendor folder and GOROOT stops the audit, as it stops a build.
- An approved list that names no published type, or names one twice, is refused.

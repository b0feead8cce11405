# Notes

## Rules that must always hold
1. Every key that my feed can show is listed with the field that it comes from, or lies under something that's marked for review.
2. Every key that's missing from all of the approved lists is reported, with the chain of fields that exposes it.
3. When fields compete for a name, the shallowest gets it, and then the tagged one. No name goes to two fields.
4. Fields that cancel each other are listed as lost, and no deeper field takes their place.
5. A type with its own encoding method is always marked for review, whatever the approved lists say.
6. An audit never passes while a key is unapproved, a review is due, or the source couldn't be read in full.
7. A key that any list pins is approved exactly when some list has a pin that matches, even if another has the key bare. Otherwise it's reported with its chain, and the audit fails.
8. No pin or sign-off removes a key, a lost or hidden field, or a review from the report. Nor does a sign-off change a key's status, or clear another type's review.
9. A review is signed off exactly when it's one that can be, and any list has its type with today's stamp. It's due again if a covered file changes, joins or leaves, as when a field is added to a type that a covered encoding method names, outside the standard library.
10. The order of the lists never changes a row's status or the exit code.
11. Given the build's tags and CGO_ENABLED, the audit reads the files that they choose in each package outside the standard library. The standard library is read without cgo.
12. No sign-off clears a review where C could change which method or fields write the value. A method that's sure to be called can be signed off, even if it marshals a C struct.

## Other rules that a user would notice
SPEC.md and README.md give the rest.

### Keys
- A field with `omitempty` or `omitzero` counts as published.
- The encoding methods are MarshalJSON, MarshalText, MarshalJSONTo and AppendText, whether a type declares one or gets it by embedding, and even if its signature is wrong.
- A type's fields aren't listed where its method is sure to be called. They're listed, beside the review, where it may not be, as for a pointer receiver on a value with no address, or a promoted method that a type from C may cancel. A published type is assumed to be passed by value.
- A struct that's embedded twice at one depth loses its own fields, but the fields that it embeds are published, and listed once, by the first route. That's what `encoding/json` does.

### Lists
- Keys are compared exactly, including their case. Each published type has its own approvals.
- Approving a `**` approves, at every deeper level, the keys that are approved for the object that it repeats.
- A generic type is named with its arguments, as in `example.gov/portal/feed.Page[Permit]`. An argument from another package needs an alias in this one. Origins, and so pins, spell the type as the list does.
- A pin follows the line's first `=` outside a quoted name, and a `#` there starts no comment.
- A sign-off is `reviewed`, spaces or tabs, a type, the line's last `=`, and 16 lowercase hex digits. `reviewed.Permit` still names a published type.
- A sign-off's type is only a name, so types from two packages with one name share their lines, and each needs its own stamp among them.
- A file is refused if it names a published type twice, or has a key before its first type.
- The first list that has a mistake or can't be read stops the audit. The message names that file and its first line at fault. If no list names a type, it names the usual list.

### The report
- Sections, unmatched pins, old stamps, unused keys and unused sign-offs are each printed once, where they first come in the lists.
- A key whose pins don't match isn't unused, and its details end with those pins. A pinned key that isn't found has one unused row.
- A review's details stop at a method that's always called. What they leave out doesn't bar a sign-off.
- A review that could be signed off but isn't ends with `covers FILES`, then `signed off only for OLD` for each stamp of its type, and then the line to add.
- The summary counts rows, and not types, both as due and as signed off. Unused sign-offs stand just above it. One that's only out of date isn't unused.

### Stamps
- A declaration names each type that's written in it, even in a constraint, a function's signature or an array's length, or beside a name from C. A constant isn't a type, so its file isn't covered.
- A method's body names each type that's written in it, even in a closure or a local type. A local name, a label or a literal's key counts if it's spelled like a type that its file can see. A name after a dot counts only if a package's name is before it.
- A standard type's arguments in a body are covered, though it isn't. A standard type that a covered declaration names is covered, even if the body reaches it by an alias.
- An alias is covered if a covered declaration names it, or if it's among the arguments in the review's name for the type.
- In the search for a type's first spelling, lists that name equally many types are ordered by those types' names, to keep rule 10. Within a list, the search follows that list's order.
- Two covered files may have the same printed name, as one in the module and one in GOROOT may. Each has its own line in the stamp, even if their bytes are the same.

### Types from C
- A Go type that's written with a name from C, as in `Box[C.int]` or `[C.N]Permit`, counts as one from C.
- An embedded type from C is taken to be a struct whose fields and methods aren't known. So the object that embeds it, at any depth, is marked for review, whatever its tag and whether or not it's exported.
- A value's review depends on C if a type from C could add, cancel or outrank the encoding method that's called, or could add fields where no method is sure to be. So a type's own MarshalJSON is always safe, and its own MarshalText is unless it's a struct that embeds a type from C, at any depth, or is declared as a generic one that embeds anything, with C among its arguments. A promoted method is safe only if it's shallower than all that C could add.
- The review of an embedded type whose method isn't promoted depends on C if that type comes from C, or embeds one that does.
- The review of a map's key type depends on C if C could change its MarshalText, or could make it a string, whose method isn't called. Any name from C could be a string, apart from the basic numbers, such as `C.int`, and `C.enum_` names.
- A review that depends on C says so in its last line, unless another of its lines already bars a sign-off.
- An invalid part bars a sign-off at any depth in a type's name or its aliases. The words "invalid type" in a struct's tag or a field's name don't count.

### Reading the source
- A syntax error, a type error outside a function's body or a missing import stops the audit, if it's in a published type's package or in any that it imports. Test files aren't read.
- An import path that's in two of the module, its vendor folder and GOROOT stops the audit, as it stops a build.
- An audit that needs a vendored package stops if vendor/modules.txt is missing, or if go.mod now gives a vendored module another version or replacement. A `require` that's added or removed after vendoring may not stop it.
- Such an audit also stops if a go.work applies, or if GOFLAGS has `-mod=mod` or `-mod=readonly` while a module is replaced by a folder.
- The standard library is always read from `--goroot`'s src. `--goroot-src` names the link there or its target, and any other folder, apart from GOROOT itself, stops the audit. Without it, a link that can't be followed stops only an audit that needs a standard package.

### The build's settings
- A GOOS and GOARCH that Go can't build for stop the audit. So do `-overlay` or `-modfile` in GOFLAGS, and a `--goroot` with no VERSION file. The spelling of tags, experiments and processor levels isn't checked.
- If CGO_ENABLED isn't exactly 0 or 1, any loaded package whose Go files differ with cgo and without stops the audit, on any platform. A file that imports "C" counts. Test files and C files don't.
- `--tags` takes the place of any tags in GOFLAGS. If it's repeated, each list is split by itself and they add up, where the go command keeps only the last.
- A list of tags is split at commas, with nothing trimmed, unless it has a space or a single quote. Then it's split at white space, and a word may be quoted. An open quote stops the audit, and so does a comma in that second kind of list.
- GOFLAGS is split into words in that second way. An open quote, a word that isn't a flag, or a `-tags`, `-race`, `-msan` or `-asan` that Go refuses stops the audit, even if `--tags` is given. Whether Go has a flag of some other name, or accepts its value, isn't checked.

# Notes

## Open questions about the spec
- Does rule 14 bar a method that's sure to be called, but marshals a C struct itself? A new field in the C header would change its keys. For now it can be signed off, as `type Level C.int` with its own method can, since C can't change which method writes the value.
- Should standard packages follow CGO_ENABLED=1? Rule 13 says that the audit reads the files that the build's settings choose, but the ticket exempts standard packages from asking for it. They're read as they are without cgo, whatever it says, since they have the same API that way.

## Rules that must always hold
1. Every key that my feed can show is listed with the field that it comes from, or lies under something that's marked for review.
2. Every key that's missing from all of the approved lists is reported, with the chain of fields that exposes it.
3. When fields compete for a name, the shallowest gets it, and then the tagged one. No name goes to two fields.
4. Fields that cancel each other are listed as lost, and no deeper field takes their place.
5. A type with its own encoding method is always marked for review, whatever the approved lists say.
6. An audit never passes while a key is unapproved, a review is due, or the source couldn't be read in full.
7. A key that I've pinned is approved exactly when one of its pins matches. Otherwise it's reported with its chain, and the audit fails.
8. No pin removes a key, a lost or hidden field, or a review from the report.
9. A review is signed off exactly when it's one that can be, and any list has its type with today's stamp. If a covered file changes, joins or leaves, it's due again, and the audit doesn't pass.
10. No sign-off removes a row, changes a key's status, or clears another type's review.
11. The order of the lists never changes a row's status or the exit code.
12. A new field in a type that a covered encoding method names, outside the standard library, makes the review due again.
13. Given the build's tags and CGO_ENABLED, the audit reads the files that they choose.
14. No sign-off clears a review whose keys or method C could change.
15. A pin in any list outranks a bare key in another. To approve a key that one list pins, some list has to have a pin that matches.

## Other rules that a user would notice
- The approved lists name the published types, so a feed whose type isn't on any of them isn't audited.
- The lists are the usual one and then each `--also`, as they're given. "The list's order" below runs through them all, and what they repeat is printed once, where it first comes. That goes for the sections too.
- Each file starts afresh, so a key before its first type is refused. The first file that has a mistake or can't be read stops the audit, and the message names it.
- Lists share a published type if they spell it alike. Two spellings, such as an alias and its type, get a section each, with their own approvals.
- A key that's bare in one list and pinned in another isn't refused.
- The encoder is Go's `encoding/json`, and not `encoding/json/v2` or a third party's.
- Reviews that are still due, with no unapproved key, exit with 3.
- Lost fields, hidden fields, unused approvals and unused sign-offs are listed, but don't change the exit code.
- Keys are compared exactly, including their case. Each published type has its own approvals.
- A bare key approves whichever field has it. A pin follows the line's first `=` outside a quoted name, and is the rest of the line, trimmed, so a `#` there starts no comment. It belongs to one published type and one key, and not to the keys inside it.
- A pin matches if it's exactly the key's origin as the report prints it, without the file and line, or for a `**`, what's printed after "repeats the keys of". So it spells the type as the list does, and quotes a name only where the report does.
- A key may be pinned on several lines. If none matches, it's UNAPPROVED and not unused, and its details end with `approved only for PIN` for each distinct pin, in the list's order. A pinned key that isn't found has one unused row.
- An empty pin is refused, and so is a key that's both pinned and bare under one type in one file. The message names the first line at fault.
- A sign-off is an unindented line: `reviewed`, spaces or tabs, a type, the line's last `=`, and a stamp of 16 lowercase hex digits. If it lacks one of those, it's refused by its line. `reviewed.Permit` still names a published type.
- A sign-off's type is compared exactly with the name in a review's details. So types from two packages with one name share their lines, and each needs its own stamp among them.
- A review can be signed off if its type is a named one, and its details don't say that it's an interface, can't be encoded, or comes from or depends on C. What a method that's always called leaves out of the details doesn't count.
- A value's review depends on C if a type from C could add, cancel or outrank the encoding method that's called, or could add fields where no method is sure to be. So a type's own MarshalJSON is always safe, and its own MarshalText is unless it's a struct that embeds a type from C, at any depth, or is declared as a generic one that embeds anything, with C among its arguments. A promoted method is safe only if it's shallower than all that C could add.
- The review of an embedded type whose method isn't promoted depends on C if that type comes from C, or embeds one that does.
- The review of a map's key type depends on C if C could change its MarshalText, or could make it a string, whose method isn't called. Any name from C could be a string, apart from the basic numbers, such as `C.int`, and `C.enum_` names.
- A review that depends on C says so in its last line, unless another of its lines already bars a sign-off.
- A type can't be signed off if its name is printed with "invalid type" in place of some part, or has an alias that stands for such a part, at any depth. Its review stays due, with no lines about covered files or signing off. Those words in a struct's tag or a field's name don't count.
- A declaration names each type that's written in it, even in a constraint, a function's signature or an array's length, or beside a name from C. A constant isn't a type, so its file isn't covered.
- A method's body names each type that's written in it, even in a closure or a local type. A local name, a label or a literal's key counts if it's spelled like a type that its file can see. A name after a dot counts only if a package's name is before it.
- A standard type in a body is left out, but not its type arguments. One that a covered declaration names is still covered, even if the body reaches it by an alias.
- An alias is covered if a covered declaration names it, or if it's among the arguments in the review's name for the type. Instances that differ only by aliases are one type, with the name and the stamp of the first that's found. To keep rule 11, that search doesn't follow the lists' order. It starts with the list that names the most types, and ties go by those types' names. Within a list, it follows that list's order.
- Two covered files may have the same printed name, as one in the module and one in GOROOT may. Each has its own line in the stamp, even if their bytes are the same.
- A review that could be signed off but isn't ends with `covers FILES`, then `signed off only for OLD` for each distinct stamp of its type, in the list's order, and then the line to add.
- The summary counts rows, and not types, both as due and as signed off. A listed type with no row that could be signed off has one `unused sign-off` line above it, in the list's order. One whose stamps are only out of date isn't unused.
- Every route to a field is a key of its own, even where types point to each other a lot.
- Unnamed structs that are written alike may show the first one's file and line.
- A field with `omitempty` or `omitzero` counts as published.
- The encoding methods are MarshalJSON, MarshalText, MarshalJSONTo and AppendText, whether a type declares one or gets it by embedding, and even if its signature is wrong.
- A type's fields aren't listed where its method is sure to be called. They're listed, beside the review, where it may not be, as for a pointer receiver on a value with no address, or a promoted method that a type from C may cancel. A published type is assumed to be passed by value.
- A struct that's embedded twice at one depth loses its own fields, but the fields that it embeds are published, and listed once, by the first route. That's what `encoding/json` does.
- An embedded type from C is taken to be a struct whose fields and methods aren't known. So the object that embeds it, at any depth, is marked for review, whatever its tag and whether or not it's exported. A Go type that's written with a name from C, as in `Box[C.int]` or `[C.N]Permit`, counts as one from C.
- Approving a `**` approves, at every deeper level, the keys that are approved for the object that it repeats.
- A generic type is named with its arguments, as in `example.gov/portal/feed.Page[Permit]`. An argument from another package needs an alias in this one.
- A syntax error, a type error outside a function's body or a missing import stops the audit, if it's in a published type's package or in any that it imports. Test files aren't read.
- A declaration that can't be checked without C stops the audit.
- If CGO_ENABLED isn't exactly 0 or 1, a loaded package whose Go files differ with cgo and without stops the audit, on any platform, and the message names one such file. A file that imports "C" counts. Test files, C files and standard packages don't.
- The standard library is always read from `--goroot`'s src. `--goroot-src` only lets the audit follow a link there, so it names the link or its target. Any other folder, apart from GOROOT itself, stops the audit. Without it, a link that can't be followed stops only an audit that needs a standard package.
- A workspace that needs another module stops the audit.
- A GOOS and GOARCH that Go can't build for stop the audit. So do `-overlay` or `-modfile` in GOFLAGS, `jsonv2` in GOEXPERIMENT, and a `--goroot` with no VERSION file. The spelling of tags, experiments and processor levels isn't checked.
- `--tags` takes the place of any tags in GOFLAGS. If it's repeated, each list is split by itself and they add up, where the go command keeps only the last.
- A list of tags is split as Go does: at commas, with nothing trimmed, unless it has a space or a single quote. Then it's split at white space, and a word may be quoted. An open quote stops the audit, and so does a comma in that second kind of list.
- GOFLAGS is split into words in that second way. An open quote, a word that isn't a flag, or a `-tags`, `-race`, `-msan` or `-asan` that Go refuses stops the audit, even if `--tags` is given. Whether Go has a flag of some other name, or accepts its value, isn't checked.
- An audit that needs a vendored package stops if vendor/modules.txt is missing or disagrees with go.mod, if a go.work applies, or if GOFLAGS has `-mod=mod` or `-mod=readonly` while a module is replaced by a folder.
- An import path that's in two of the module, its vendor folder and GOROOT stops the audit, as it stops a build.
- A file that names a published type twice is refused. Any file may name none, but if they all do, the audit is refused, and the message names the usual list.

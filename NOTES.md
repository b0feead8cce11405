# Notes

## Open questions about the spec
- **Which types are published?** The spec doesn't say how they're named. Here the approved list names them, so a feed whose type isn't on the list isn't audited.
- **Should a review by hand fail a build?** Any feed with a `time.Time` has one, for ever. So it has an exit code of its own, 3, and the team can choose.
- **Which encoder writes the feed?** Taken to be Go's `encoding/json`, and not `encoding/json/v2` or a third party's. GOEXPERIMENT=jsonv2 changes the keys that `encoding/json` itself writes, so it's refused. A version of Go that has it on by default isn't, so run test/against_go.py when you upgrade.
- **Does an approval cover a key, or the field behind it?** Here it's the key. So if a new, shallower field takes over an approved name, the old field is listed as hidden, and the audit passes. Pinning each key's origin in the list would catch that, but every rename would then need approving.
- **Do published types point to each other a lot, as a database's models may?** Every route is listed as a key, so nine such types take 5 GB, and each one more takes about ten times as much. Listing each type once would cure that, but would approve its keys everywhere that it appears.
- **Is the feed built in a Go workspace?** Only the module's folder can be read, so an audit that needs another module stops if a go.work applies. Following one would mean granting the whole workspace.
- **Must the line be exact for unnamed structs that are written alike?** Where they're embedded by an alias, or are a generic type's arguments, they count as one struct, and show the file and line of the first. Their keys and chains are right. go/types merges such arguments itself, so exact lines would take a second search, of the syntax.
- **Does the feed import packages that use C?** C isn't compiled, so `var Low = Level(1)` after `type Level C.int` is taken for a type error, and stops the audit. Passing over errors in such declarations would let it through, along with some source that's really broken.

## Rules that must always hold
1. Every key that my feed can show is listed with the field that it comes from, or lies under something that's marked for review.
2. Every key that's missing from the approved list is reported, with the chain of fields that exposes it.
3. When fields compete for a name, the shallowest gets it, and then the tagged one. No name goes to two fields.
4. Fields that cancel each other are listed as lost, and no deeper field takes their place.
5. A type with its own encoding method is always marked for review, whatever the approved list says.
6. An audit never passes while a key is unapproved, a review is due, or the source couldn't be read in full.

## Other rules that a user would notice
- Lost fields, hidden fields and unused approvals are listed, but don't change the exit code.
- Keys are compared exactly, including their case. Each published type has its own approvals.
- A field with `omitempty` or `omitzero` counts as published.
- The encoding methods are MarshalJSON, MarshalText, MarshalJSONTo and AppendText, whether a type declares one or gets it by embedding, and even if its signature is wrong.
- A type's fields aren't listed where its method is sure to be called. They're listed, beside the review, where it may not be, as for a pointer receiver on a value with no address. A published type is assumed to be passed by value.
- A struct that's embedded twice at one depth loses its own fields, but the fields that it embeds are published, and listed once, by the first route. That's what `encoding/json` does.
- An embedded type from C is taken to be a struct whose fields and methods aren't known. So the object that embeds it, at any depth, is marked for review, whatever its tag and whether or not it's exported. A Go type that's written with a name from C, as in `Box[C.int]` or `[C.N]Permit`, counts as one from C.
- Approving a `**` approves, at every deeper level, the keys that are approved for the object that it repeats.
- A generic type is named with its arguments, as in `example.gov/portal/feed.Page[Permit]`. An argument from another package needs an alias in this one.
- A syntax error, a type error outside a function's body or a missing import stops the audit, if it's in a published type's package or in any that it imports. Test files aren't read.
- A GOOS and GOARCH that Go can't build for stop the audit. So do `-overlay` or `-modfile` in GOFLAGS, `jsonv2` in GOEXPERIMENT, and a `--goroot` with no VERSION file. The spelling of tags, experiments and processor levels isn't checked.
- `--tags` takes the place of any tags in GOFLAGS. If it's repeated, the lists add up, where the go command keeps only the last.
- An audit that needs a vendored package stops if vendor/modules.txt is missing or disagrees with go.mod, if a go.work applies, or if GOFLAGS has `-mod=mod` or `-mod=readonly` while a module is replaced by a folder.
- An import path that's in two of the module, its vendor folder and GOROOT stops the audit, as it stops a build.
- An approved list that names no type, or names one twice, is refused.

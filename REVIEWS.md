# Reviews

## 2027-01-08, at fdec2d5, with Go 1.26
I ran the built program, and compared doubtful answers with what `go run` prints from `json.Marshal`.

These gave right answers: the 24 given cases; odd tag names; recursive and generic types; importing the whole standard library on 8 platforms; lists with CRLF or a BOM, given twice, by a link or by a pipe; lists with two spellings of one type, in every order; source that's cut short or linked; a full disk; a report piped back in as a list; 20,000 published types (2 s); and 1,000 levels of nesting (5 s, 2 GB) or of embedding (14 s).

### Bugs, worst first
Each module is `m`, in package main. In the first three, the audit passes while the feed has a key that it never listed, against rules 1, 2 and 6 in NOTES.md.

**1. With no C compiler, the audit reads the wrong build.** Leave CGO_ENABLED unset, and have only Go's own bin folder on the PATH, as in a slim container.

    with.go:     //go:build cgo     type Permit struct{ ID int }
    without.go:  //go:build !cgo    type Permit struct{ ID int; Note string }

The list has `m.Permit` with `ID = Permit.ID`.
- Right: Note is UNAPPROVED, or the audit stops. There `go env CGO_ENABLED` prints 0, and the feed is `{"ID":0,"Note":""}`. README.md asks only for the environment that the feed is built with.
- Seen, in that same environment: it reads with.go, prints `PASSED: 1 key`, and exits with 0. With CGO_ENABLED=0 it's right.

**2. An embedded type from C can be signed off if it has a method, though the method doesn't write the object.**

    import "C"
    type Lat C.double
    type Lon C.double
    func (Lat) MarshalText() ([]byte, error) { return []byte("51N"), nil }
    func (Lon) MarshalText() ([]byte, error) { return []byte("3W"), nil }
    type Permit struct { ID int; Lat; Lon }

The list has `m.Permit` with `ID = Permit.ID`. The two methods cancel, so the feed is `{"ID":0,"Lat":"51N","Lon":"3W"}`.
- Right: Lat and Lon are UNAPPROVED, as they are with float64, or the reviews say that they come from C, and stay due.
- Seen: neither key is listed. The reviews say only "embedded main.Lat has the method…", and offer sign-offs. With those two lines added, it prints `PASSED: 1 key` and exits with 0.
- It also passes after `type Lat C.struct_rec`, where rec is `{ int Note; }`. Then Lat's method is never called, and the feed has `"Note":0`.

**3. A method that's canceled by one from a C type is taken to write the whole value.**

    import "C"
    type Label struct{}
    func (Label) MarshalText() ([]byte, error) { return []byte("permit"), nil }
    type Box[T any] struct{ v T }
    func (Box[T]) MarshalText() ([]byte, error) { return []byte("box"), nil }
    type Permit struct { Label; Box[C.int]; Note string }

The list has just `m.Permit`. Permit has no method, and the feed is `{"Note":""}`.
- Right: Note is UNAPPROVED, as it is with `Box[int]`, or the review says that Permit depends on C, and stays due.
- Seen: no keys, and one review, which says that Permit has Label's MarshalText and that it "leaves out the other fields". With the sign-off that it offers, it prints `PASSED: 0 keys` and exits with 0.

**4. The review of a map's key type names a method that isn't called, and leaves out the one that is.**

    type Officer struct{ Badge int; Home string }
    func (o Officer) MarshalJSON() ([]byte, error) { return json.Marshal(o.Badge) }
    func (o Officer) MarshalText() ([]byte, error) { return []byte(fmt.Sprint(o.Badge, " ", o.Home)), nil }
    type Keys struct{ A map[Officer]int }

- Right: the review of `A.*` names MarshalText, which writes the keys, as in `{"A":{"7 12 Elm St":1}}`. README.md tells the reviewer to read the method and then sign it off.
- Seen: it names only MarshalJSON, which shows no address. `map[time.Time]int` gets the same wrong method.
- Likewise, a string key type's MarshalText and an integer key type's MarshalJSON are shown with no word that they aren't called. Mine both returned "redacted", and the feed had the raw keys.

**5. A mistyped type's message doesn't say which list has it.** Give `--also extra.txt`, whose first line is `m.Nope`.
- Right: the message names extra.txt and line 1. The ticket asks that for a mistake in a list.
- Seen: `fieldaudit: .: m has no type Nope`, which names only the module's folder. The exit code, 2, is right.

**6. Some disagreements between go.mod and vendor/modules.txt don't stop the audit.** Vendor a module that the feed imports. Then delete its `require` line, or add one for another module.
- Right: exit 2, as NOTES.md says. `go build` stops with "inconsistent vendoring".
- Seen: PASSED, and exit 0. I found no way for this to leak a key.

### For the owner to decide
These follow README.md or NOTES.md, or are left open there. I saw each one.
- **Should a stamp cover the types that a method's body uses?** Permit's MarshalJSON returns `json.Marshal(Record{ID: p.id})`, and Record is in another file. After sign-off, adding `Note` to Record publishes it, and the audit still passes. That's the accident that SPEC.md describes, and it needs no C.
- **Should a `json.RawMessage`, or a struct that embeds `json.Marshaler`, be barred from sign-off, as an interface is?** Either can be signed off, and then passes whatever it holds.
- **Should an alias of a C type bar sign-off?** This is NOTES.md's second question. With `Box[[1]Count]` before `Box[[1]Pair[C.int, Item]]`, a field that was added to Item reached the feed, and the audit passed.
- **Should a bare key approve one that another list pins?** This is NOTES.md's first question. The ticket says that any list's approval counts, but the key is UNAPPROVED if the pin doesn't match. That errs on the safe side.
- **Should settings that the audit doesn't follow stop it?** Each of these passed while the feed had an unlisted key: `go env -w GOFLAGS=-mod=mod` with a replaced folder that was edited after vendoring; `GOFIPS140=v1.0.0` with a file for the tag `fips140v1.0`; and `--tags goexperiment.jsonv2` with an `inline` tag.

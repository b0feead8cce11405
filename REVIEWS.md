# Reviews
Bugs 1, 2, 3, 7, 8 and 9 have since been fixed, and so has the panic in 11. Bugs 4, 5, 6, 10 and the rest of 11 are open. The owner has answered the questions: a stamp covers the types in a method's body, an alias of a C type bars sign-off, and the rest stay as built.

## 2027-01-08, at fdec2d5, with Go 1.26
I ran the built program, and compared doubtful answers with what `go run` prints from `json.Marshal`.

These gave right answers: the 24 given cases; odd tag names; recursive and generic types; importing the whole standard library on 8 platforms; lists with CRLF or a BOM, given twice, by a link or by a pipe; lists with two spellings of one type, in every order; source that's cut short or linked; a full disk; a report piped back in as a list; 20,000 published types (2 s); and 1,000 levels of nesting (5 s, 2 GB) or of embedding (14 s).

### Bugs, worst first
Each module is `m`, in package main. In the first three, the audit passes while the feed has a key that it never listed, against rules 1, 2 and 6 in NOTES.md.

**1. With no C compiler, the audit reads the wrong build.** Leave CGO_ENABLED unset, and have only Go's own bin folder on the PATH, as in a slim container.

    with.go:     //go:build cgo     type Permit struct{ ID int }
    without.go:  //go:build !cgo    type Permit struct{ ID int; Note string }

The list has `m.Permit` with `ID = Permit.ID`.
- Right: Note is UNAPPROVED, or the audit stops. There `go env CGO_ENABLED` prints 0, and the feed is `{"ID":0,"Note":""}`. README.md asks only for the environment that the feed is built with.
- Seen, in that same environment: it reads with.go, prints `PASSED: 1 key`, and exits with 0. With CGO_ENABLED=0 it's right.

**2. An embedded type from C can be signed off if it has a method, though the method doesn't write the object.**

    import "C"
    type Lat C.double
    type Lon C.double
    func (Lat) MarshalText() ([]byte, error) { return []byte("51N"), nil }
    func (Lon) MarshalText() ([]byte, error) { return []byte("3W"), nil }
    type Permit struct { ID int; Lat; Lon }

The list has `m.Permit` with `ID = Permit.ID`. The two methods cancel, so the feed is `{"ID":0,"Lat":"51N","Lon":"3W"}`.
- Right: Lat and Lon are UNAPPROVED, as they are with float64, or the reviews say that they come from C, and stay due.
- Seen: neither key is listed. The reviews say only "embedded main.Lat has the method…", and offer sign-offs. With those two lines added, it prints `PASSED: 1 key` and exits with 0.
- It also passes after `type Lat C.struct_rec`, where rec is `{ int Note; }`. Then Lat's method is never called, and the feed has `"Note":0`.

**3. A method that's canceled by one from a C type is taken to write the whole value.**

    import "C"
    type Label struct{}
    func (Label) MarshalText() ([]byte, error) { return []byte("permit"), nil }
    type Box[T any] struct{ v T }
    func (Box[T]) MarshalText() ([]byte, error) { return []byte("box"), nil }
    type Permit struct { Label; Box[C.int]; Note string }

The list has just `m.Permit`. Permit has no method, and the feed is `{"Note":""}`.
- Right: Note is UNAPPROVED, as it is with `Box[int]`, or the review says that Permit depends on C, and stays due.
- Seen: no keys, and one review, which says that Permit has Label's MarshalText and that it "leaves out the other fields". With the sign-off that it offers, it prints `PASSED: 0 keys` and exits with 0.

**4. The review of a map's key type names a method that isn't called, and leaves out the one that is.**

    type Officer struct{ Badge int; Home string }
    func (o Officer) MarshalJSON() ([]byte, error) { return json.Marshal(o.Badge) }
    func (o Officer) MarshalText() ([]byte, error) { return []byte(fmt.Sprint(o.Badge, " ", o.Home)), nil }
    type Keys struct{ A map[Officer]int }

- Right: the review of `A.*` names MarshalText, which writes the keys, as in `{"A":{"7 12 Elm St":1}}`. README.md tells the reviewer to read the method and then sign it off.
- Seen: it names only MarshalJSON, which shows no address. `map[time.Time]int` gets the same wrong method.
- Likewise, a string key type's MarshalText and an integer key type's MarshalJSON are shown with no word that they aren't called. Mine both returned "redacted", and the feed had the raw keys.

**5. A mistyped type's message doesn't say which list has it.** Give `--also extra.txt`, whose first line is `m.Nope`.
- Right: the message names extra.txt and line 1. The ticket asks that for a mistake in a list.
- Seen: `fieldaudit: .: m has no type Nope`, which names only the module's folder. The exit code, 2, is right.

**6. Some disagreements between go.mod and vendor/modules.txt don't stop the audit.** Vendor a module that the feed imports. Then delete its `require` line, or add one for another module.
- Right: exit 2, as NOTES.md says. `go build` stops with "inconsistent vendoring".
- Seen: PASSED, and exit 0. I found no way for this to leak a key.

### For the owner to decide
These follow README.md or NOTES.md, or are left open there. I saw each one.
- **Should a stamp cover the types that a method's body uses?** Permit's MarshalJSON returns `json.Marshal(Record{ID: p.id})`, and Record is in another file. After sign-off, adding `Note` to Record publishes it, and the audit still passes. That's the accident that SPEC.md describes, and it needs no C.
- **Should a `json.RawMessage`, or a struct that embeds `json.Marshaler`, be barred from sign-off, as an interface is?** Either can be signed off, and then passes whatever it holds.
- **Should an alias of a C type bar sign-off?** This is NOTES.md's second question. With `Box[[1]Count]` before `Box[[1]Pair[C.int, Item]]`, a field that was added to Item reached the feed, and the audit passed.
- **Should a bare key approve one that another list pins?** This is NOTES.md's first question. The ticket says that any list's approval counts, but the key is UNAPPROVED if the pin doesn't match. That errs on the safe side.
- **Should settings that the audit doesn't follow stop it?** Each of these passed while the feed had an unlisted key: `go env -w GOFLAGS=-mod=mod` with a replaced folder that was edited after vendoring; `GOFIPS140=v1.0.0` with a file for the tag `fips140v1.0`; and `--tags goexperiment.jsonv2` with an `inline` tag.

## 2027-01-08, a second review, at 53cb8e1, with Go 1.26
I looked where the first review didn't, and again compared the built program with `go run`. The code hasn't changed since then, so the bugs above are still open, and these are numbered after them.

These gave right answers: options in any order, joined by `=`, or with no value; 3,000 `--also` lists; lists that aren't UTF-8; the program, the module or all of GOROOT reached by a link; broken test files; a module that's named like a standard package; GOEXPERIMENT=boringcrypto; dot imports, generic aliases and packages with one name; pins and sign-offs copied back from a report with odd names; 1,036 of the standard library's types, published and then signed off (2 s); 20,000 instances of one generic type (16 s); and 3,000 reviewed types that lead to each other, with a file each (5 s).

### Bugs, worst first
Each module is `m`, in package main, unless it says otherwise.

**7. With double quotes around the tags in GOFLAGS, the audit reads the wrong build, and passes.** A Makefile keeps the quotes in this line, and runs both the build and the audit with them:

    export GOFLAGS = -tags="prod"

    prod.go:  //go:build prod    type Permit struct{ ID int }
    dev.go:   //go:build !prod   type Permit struct{ ID int; Note string }

The list has `m.Permit` with `ID = Permit.ID`.
- Right: Note is UNAPPROVED, or the audit stops. Go takes the quotes as part of the tag, and builds dev.go with no warning, so the feed is `{"ID":0,"Note":""}`. The audit has the very environment that the feed is built with, so this breaks rules 1 and 2 in NOTES.md.
- Seen: it reads prod.go, prints `PASSED: 1 key`, and exits with 0.
- It does the same for `-tags="prod,netgo"`, and where `--tags` and `go run -tags` both get a value with quotes, a trailing carriage return, or a tab or a newline between its tags. Single quotes are right.

**8. The audit can't run if GOROOT's src folder is a link, as it is in Debian's and Ubuntu's packages of Go.** I laid out a copy of Go in that way: `lib/go-1.26` has bin, pkg and VERSION, and its `src` is a link to `../../share/go-1.26/src`. Audit any module that imports a standard package, with `--goroot "$(go env GOROOT)"`, as README.md says.
- Right: the usual report. That Go runs the feed, and all of its files can be read.
- Seen: `could not import encoding/json (open …/lib/go-1.26/src/encoding/json: permission denied)`, and exit 2. Giving `share/go-1.26` fails too, as it has no VERSION. README.md names no such limit.

**9. A review names a method that isn't called, and can be signed off, while one from a C type writes the feed.** This is near bug 3, but here no methods cancel, and the method that's shown is the type's own.

    import "C"
    type Box[T any] struct{ v T }
    func (Box[T]) MarshalJSON() ([]byte, error) { return []byte(`{"Note":"staff only"}`), nil }
    type Permit struct{ Box[C.int] }
    func (Permit) MarshalText() ([]byte, error) { return []byte("permit"), nil }

The list has just `m.Permit`. MarshalJSON comes first, so the feed is `{"Note":"staff only"}`.
- Right: the review names MarshalJSON, as it does with `Box[int]`, or says that Permit depends on C, and stays due. NOTES.md excuses what's left out by "a method that's always called", but this one never is.
- Seen: it names only Permit's harmless MarshalText, with no caveat. With the sign-off that it offers, it prints `PASSED` and exits with 0.

**10. A value that encodes well is said to be one that can't, so its audit can never pass.**

    type Point struct{ X, Y int }
    type Set map[Point]bool
    func (s *Set) MarshalJSON() ([]byte, error) { return json.Marshal(len(*s)) }
    type Permit struct{ Sites *Set; All []Set }

The list has `m.Permit` with `Sites` and `All`. Both kinds of Set have an address, so the method is sure to be called, and the feed is `{"Sites":1,"All":[0]}`.
- Right: each review names the method and offers a sign-off, as for a `*big.Int`.
- Seen: each says `main.Set can't be encoded as JSON`, and offers none. It exits with 3 whatever the list has.

**11. Three rare inputs that stop the audit, where it should give its usual report.**
- A field of type `Box[interface{ int | any }]`, which Go compiles and encodes. Seen: `panic: no value has the type int | any`, with a stack trace, and exit 101.
- Module `x.gov/portal` publishes a type from its top package, and vendors the module `x.gov/portal/client.go`, which is named as nats.go is. Go builds it. Seen: `x.gov/portal is in both . and vendor/x.gov/portal`, and exit 2, though that second folder has no Go file.
- The module's folder has a name that isn't UTF-8, such as `$'d\xe9'`. Seen: `open go.mod: no such file or directory`, and exit 2, though it's there.

### For the owner to decide
I saw each of these.
- **Should a `--goroot` that's older than go.mod's `go` line stop the audit?** With `go 1.27` there, Go 1.26 refuses to build the feed, but the audit passed, and skipped a `//go:build go1.27` file that gave Permit a MarshalJSON. README.md leaves the choice of GOROOT to the user, but its example runs `go env GOROOT` outside the module, where Go wouldn't switch to the module's toolchain.
- **Should a go.mod from before Go 1.14 be treated as `-mod=mod` is?** With `go 1.13`, the build ignores vendor. A field that was added to a replaced folder after vendoring reached the feed, and the audit passed. README.md does warn of such edits.
- **Should a carriage return inside a list's line be refused?** An `--also` file with old Mac line endings that starts with a comment is taken as one comment. Its type wasn't audited, and the audit passed.

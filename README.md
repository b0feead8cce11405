# fieldaudit

fieldaudit is for teams that publish Go structs as JSON. When somebody adds a field to a shared struct, it can reach a public feed through embedding without anyone noticing. This command lists every key that Go's `encoding/json` can publish for a type, with the field that each comes from, and fails if one isn't on your approved list.

It's written in Stet, and calls Go's go/parser and go/types in a sandbox that can only read. The audited code is never run.

It's proved that each key of the types that were read is listed, repeats a listed key of a recursive type, or is inside a value that's marked for review by hand. It's also proved that an audit passes only when every key is approved and every review is signed off. Reading the Go source and the lists, the proofs' account of what `encoding/json` does, and printing the report are only tested. [What's proved](#whats-proved) and [What's only tested](#whats-only-tested) have the details.

## Running it
Building needs Stet, and Go 1.24 or later. The program is tmp/main, and it needs the folder main.foreign beside it. Its arguments are the folder that has go.mod, the approved list, and where Go is installed. These commands audit a small module in this repository:

    stet build
    tmp/main testdata/portal testdata/portal/approved.txt --goroot "$(go env GOROOT)"

They print this report. The line number in time/time.go and the stamp, which is the 16 digits after `time.Time =`, depend on your version of Go.

    example.gov/portal/feed.Permit
      approved    issued  Permit.Issued (feed/feed.go:13)
      approved    id      Permit.Record.ID (shared/shared.go:4)
      UNAPPROVED  note    Permit.Record.tracking.Note (shared/shared.go:9)
                            through embedded Record (feed/feed.go:10)
                            through embedded tracking (shared/shared.go:5)
      lost        Phone   Permit.Office.Phone (shared/shared.go:12)
                            cancels with Permit.Inspector.Phone (shared/shared.go:14)
      lost        Phone   Permit.Inspector.Phone (shared/shared.go:14)
                            cancels with Permit.Office.Phone (shared/shared.go:12)
      REVIEW      issued  Permit.Issued (feed/feed.go:13)
                            time.Time has the method (time.Time).MarshalJSON (time/time.go:1591)
                            covers time/time.go, time/zoneinfo.go
                            to sign off: reviewed time.Time = 5205bc1d17fe9b99

    FAILED: 3 keys, 1 unapproved, 2 lost fields, 1 to review by hand

The audit fails because the key `note` isn't on the list, and the lines below that key show the embedded fields that expose it. Each row has a status, a key, and the field that the key comes from, which is its *origin*.

| Status | Meaning |
|-|-|
| approved, UNAPPROVED | A key that can appear, which the lists do or don't approve |
| lost | Fields that cancel each other, so that none of them appears |
| hidden | A field that a shallower or a tagged one outranks |
| REVIEW | A type with an encoding method, an interface, a type from C, or one that JSON can't hold. Check its JSON by hand, and then sign it off if it can be |
| unused | An approved key that wasn't found |

The program exits with 0 if every key is approved and no review is due, 1 if a key is unapproved, 2 if it couldn't finish the audit, and 3 if only reviews by hand are still due. Lost and hidden fields, and unused approvals and sign-offs, don't change the code. Any other code, as when memory runs out, means that there's no verdict.

## From a first list to PASSED
**1. Name the published type.** Work on a copy of the example, and start a list that has only the type's import path and name. The audit fails, and shows all three keys as UNAPPROVED.

    cp -R testdata/portal tmp/
    echo example.gov/portal/feed.Permit > tmp/portal/approved.txt
    tmp/main tmp/portal tmp/portal/approved.txt --goroot "$(go env GOROOT)"

**2. Approve the keys that may be public.** Indent each one below its type, and *pin* it by copying its origin after an `=`, so that no other field can take its place:

    example.gov/portal/feed.Permit
      id = Permit.Record.ID
      issued = Permit.Issued

**3. Take the other keys out of the feed.** The note is internal, so change its tag in tmp/portal/shared/shared.go to `json:"-"`. If you run the audit again, it now ends with NEEDS REVIEW.

**4. Sign off each review.** A `time.Time` is written by a method of its own, and the audit can't tell what a method writes. Read the method at the place that the report gives. Then copy what follows "to sign off:" in your own report to the list, unindented:

    reviewed time.Time = 5205bc1d17fe9b99

The audit now exits with 0, and its last line is:

    PASSED: 2 keys, 0 unapproved, 2 lost fields, 0 to review by hand, 1 signed off

## Auditing your own module
Keep the list with your code, name each of your published types in it, and run the audit on every change.

If the module imports other modules, run `go mod vendor` there before each audit, since the module cache isn't read. The audit stops if go.mod asks for another version of a vendored module.

One run audits one build, so give it the `--goroot`, the `--tags a,b` and the environment that the feed is built with. It reads GOOS, GOARCH, CGO_ENABLED, GOFLAGS, GOEXPERIMENT and the processor's level, such as GOAMD64. It can't read what `go env -w` saved, so export those settings.

## The approved list
A list names each published type by its import path, and has that type's approved keys indented below it. A comment starts with `#`, and has a line to itself. Write each key as the report does:

| Write | For |
|-|-|
| `holder.name` | A key inside an object. `holder` needs its own line, and doesn't cover what's in it |
| `holders[].name` | A key inside each item of an array |
| `labels.*` | The keys of a Go map. It isn't a wildcard, and covers no struct's fields |
| `parent.**` | The place where a recursive type repeats the keys of an enclosing object |
| `"post.code"` | A name with a space, or with punctuation other than `_-@$:` |

### Pins
**Pin every key, including each `**`.** A bare key approves whichever field has it, so the audit still passes when a new field takes over an approved name, or when a `**` comes to repeat a larger object. A pin, after an `=`, says what the approval is for:

    note = Permit.Record.Note
    labels.* = Permit.Labels
    Kid.Next.** = Kid
    parent.** = the whole value

- A pin is the key's origin as the report prints it, without the file and line. For a `**`, it's what the report prints after "repeats the keys of". It's the rest of the line, trimmed, and is compared exactly.
- If your builds differ, pin a key on several lines. Any one match approves it. If none matches, the key is UNAPPROVED, with a line `approved only for PIN` for each.
- A pin belongs to one published type and one key, so the keys inside it need their own.
- An empty pin is refused, and so is a key that's both pinned and bare under one type in one file.

A pin can't see a field that keeps its chain of names while its type or meaning changes. If Permit.Record.Note starts to hold the staff's note, it's still approved.

### Sign-offs
A line such as `reviewed time.Time = 5205bc1d17fe9b99` says that you've checked what the type's encoding method writes. The type's REVIEW rows stay, but they end with `signed off`, and no longer keep the audit from passing.

The 16 digits are a *stamp* of the files that the row said it covers. When one of those changes, joins or leaves, the review is due again, and shows `signed off only for` the old stamp. Read what changed, and replace the line. Any edit changes the stamp, even to a comment or a file's line endings, so upgrading Go may make the review of a `time.Time` due again.

- A sign-off may stand anywhere, and applies to every list. It approves no key, and clears no other type's review, even one inside its type.
- Spell the type exactly as the report does, which is with its package's name and not its import path.
- If your builds differ, give a type several lines. Any one match signs it off.
- Only a named type's review can be signed off. One whose details say that it's an interface, can't be encoded, or comes from or depends on C can't be, and stays due.
- A listed type with no row that could be signed off is shown as `unused sign-off: TYPE`.
- A line with no type, no `=` or a malformed stamp is refused.

### Several lists
`--also FILE` adds another list, and may be repeated. So modules can share their sign-offs, and a build with one more feed needs only a small list of its own:

    tmp/main . approved.txt --goroot "$(go env GOROOT)" --tags staff \
      --also ../common/signed.txt --also staff.txt

- Each file is written as above, and starts afresh. A mistake in one, or one that can't be read, stops the audit with exit 2. A file may be empty or have only sign-offs, so long as one of them names a type.
- Every type that any list names gets one section. Spell it alike in each list, since two spellings get a section each, with their own approvals.
- A key is approved if any list approves it for that type, but **a bare key doesn't void another list's pin.** Once any list pins a key, one of the lists' pins has to match.
- The report follows the lists' order, with the usual one first, and prints what they repeat once. An unused key or sign-off is reported whichever list has it, even a shared one.
- The lists' order never changes a row's status or the exit code.

## What's proved
The proofs start from the types, tags, methods and declarations that the Go code found, and end before the report is printed. So if the Go code reads the wrong files or misses a method, an audit can still pass wrongly. The proofs take src/encoding_rules.stet and src/routes.stet as their account of what `encoding/json` does, and cover only the runs that finish.

Below, "the list" is all of the approved lists, combined. A key's *chain* is the fields that lead to it. An *opaque* type is an interface, a type from C, or one that JSON can't hold.

- **Embedding.** Every field that a struct gets through its embedded structs competes for the name that its tag or declaration gives it, at the depth of its shortest route. No competitor is made up. A field competes with itself only if its struct is embedded in two places.
- **Names.** A field gets its name exactly when it beats every rival, by depth and then by tagging. No name goes to two fields. Those that tie for first all cancel, and no deeper field takes their place.
- **No key is missed.** Every key that the encoder can write, through any pointers, slices, arrays and maps, is listed with its chain of fields, unless a method or an opaque type writes it, or it lies under a `**`. A `**` hides no field: the object that it names has every key that it stands for.
- **No key is made up.** Every listed key, other than a `**`, is one that the encoder can write, and its chain is a real route to its field.
- **Lost fields.** Every field that cancels is listed as lost, unless it lies under a `**` or inside a value that a method writes. Each lost field really ties with the rival that's shown, and each hidden field is really outranked by its rival.
- **Reviews.** If the encoder can reach a type that has an encoding method or is opaque, that type is marked for review, however deep it is. Outside a `**`, so is one that's only embedded, or is the type of a map's keys. Which methods and reasons a review gives is only tested.
- **Approvals.** A key with no pin is approved exactly when its whole path is on the list. A pinned key is approved exactly when one of its pins matches, and otherwise is listed as unapproved with all of its pins. A key on the list is unused exactly when it wasn't found. Working out the text that a pin has to match is only tested.
- **The list hides nothing.** Whatever it pins, approves or signs off, a published type has the same keys, chains, lost and hidden fields, and reviews.
- **Lines add up.** Once a line has been split into its parts, it approves or signs off just what it says, and voids no earlier pin. A key is then refused exactly when its pin is empty, or it would be both pinned and bare in one file. A sign-off is refused exactly when its type is empty, or its stamp isn't 16 lowercase hex digits.
- **Lists add up.** Whatever their order, the combined list has just the types, keys, pins and stamps that some list has, and has each type once. A key is pinned there exactly when some list pins it. Combining is refused exactly when no list names a type.
- **Sign-offs.** A review is signed off exactly when it's one that can be, and the list has its type's name with today's stamp. It can be if its type is a named one with no invalid part, and its reasons don't say that it's opaque or depends on C. Since those reasons are only tested, it isn't proved that an interface or a type from C stays due. But if the Go code finds that a type comes from C or embeds one that does, then its review as a value can be signed off only where a method is sure to be called, and its review as an embedded type never can. A sign-off is unused exactly when its type has no review that can be signed off.
- **Covered files.** A stamp covers exactly the files that declare the type, its type arguments, the types that those declarations and their encoding methods name, to any depth, and the encoding methods of any of them. Finding those names, leaving out the standard ones in a body, and that the stamp changes with its files are only tested.
- **The verdict.** An audit fails exactly when a key is unapproved, and passes exactly when none is and every review is signed off. The summary begins with FAILED or PASSED in just those cases.
- **The exit code.** It's 0 for a pass, 1 for a failure, and 3 if only reviews are due. It's 2, with no verdict, if a list couldn't be read or parsed, the Go code reported an error, or a write of the report failed.

## What's only tested
`stet prove` checks the proofs above. The parts below have no proof, and `stet test --scripts` runs their tests.

- **All of the Go code:** choosing a build's files, refusing source that has errors, and reading types, tags, methods, positions, invalid parts, the names in each declaration and method, and the files' hashes. That includes giving each field an id of its own, on which the last sentence about embedding relies. test/every_platform.py compares the choice of files with the go command's on every platform, test/cgo_builds.py does so with CGO_ENABLED set and unset, test/random_tags.py does for 600 spellings of GOFLAGS and `--tags`, and test/imports.py compares the audited copy of a package with the one that the feed runs.
- **That the account of `encoding/json` is right.** test/against_go.py audits 1,500 random types, and compares the report with what the real encoder writes for them, five fields deep: each key with its origin and chain, each lost and hidden field, and each place to review.
- **Which reviews depend on C,** beyond that one sentence about sign-offs. test/against_cgo.py runs the real encoder on over 1,900 random feeds with three C headers, and expects those that can be signed off to come out as the report says with each. test/lookalikes.py tries aliases for C's types in each kind of type argument.
- **Reading the approved lists:** reading each file that's given, and splitting its lines into keys, pins and sign-offs.
- **That every listed type is audited,** against its own part of the list. The proofs show only that there are as many audits as types.
- **The lists' order:** that the report follows it, and that it doesn't change which spelling of a type is found first, and so a review's status. test/random_lists.py audits 60 random sets of lists in every order, and compares their statuses and exit codes.
- **Working out the text that a pin has to equal.** test/against_go.py copies right and wrong pins from the report of its random types, and predicts every row of the next one.
- **Working out a stamp from its files.** test/random_stamps.py predicts the files and the stamps of over 100 random types and their methods, signs them off, and expects an edit to make just the right reviews due. test/sign_offs.py has files join and leave.
- **Printing the report,** apart from the summary's first word. That includes a review's details, the line to sign it off, the counts, and the unused approvals and sign-offs.

That Go returns one type for each name is checked on every run.

## Limits
**The audit can miss a key** in these cases:
- Only the types on the lists are audited, so add each new feed's type to one.
- The encoder is taken to be `encoding/json`, and not `encoding/json/v2` or a third party's. GOEXPERIMENT=jsonv2 changes its keys, and is refused. A version of Go that has that on by default isn't, so run test/against_go.py when you upgrade.
- The audit doesn't follow GOFIPS140, the tag goexperiment.jsonv2, a `go` line in go.mod that's newer than GOROOT, or one from before 1.14.
- A `require` that's added or removed after vendoring may not stop the audit. Nor can the audit tell that a replaced module's folder has been edited since then.
- A lone carriage return doesn't end a list's line, so a comment can swallow the types after it.

**A sign-off can outlive a change to the feed,** because a stamp can't see these things:
- A method's helpers, constants or variables in other files, or the type's other methods there. Keep them in the method's file.
- A type that only those name, even if they're in the method's file. `json.Marshal(p.record())` doesn't cover Record, but `var r Record = p.record()` does.
- What a value holds at run time, such as what's in an interface or a map inside the type. So a `json.RawMessage`, or a struct that embeds `json.Marshaler`, can be signed off whatever it holds.
- Where the type is used. A sign-off covers every use, including one that's added later, so pin the keys that hold it.
- C's declarations, where a method of your own writes a value from C. If it marshals a C struct, a new field there reaches the feed unnoticed.

**Some modules can't pass, or can't be audited:**
- Some reviews can't be signed off, so a feed with an interface exits with 3 at best. Choose whether that fails your build.
- A map with struct keys, and a MarshalJSON on its pointer, can't be signed off.
- Only the module's folder is read, so a workspace that needs another module stops the audit.
- A module's folder whose name isn't UTF-8 stops the audit. So may a vendored module whose path ends in `.go`.
- C isn't compiled, so a declaration that can't be checked without it stops the audit, as `var Low = Level(1)` does after `type Level C.int`.

**Some messages can mislead:**
- A map key's review may name a method that isn't called, and omit the MarshalText that writes the keys.
- The message for a mistyped type doesn't name its list.
- Unnamed structs that are written alike may show the first one's file and line, where they're embedded by an alias or are a generic type's arguments. Their keys and chains are right.

**Types that all lead to each other are slow to audit:**
- Each reviewed type is stamped once, by following all that it names. 10,000 reviewed types that all lead to each other took 10 s, and twice as many take four times as long.
- Every route to a field is a key of its own, so types that all point to each other have very many. Nine such types gave 2 million keys, and took 11 s and 5 GB. Each one more takes about ten times as much. A struct of 100,000 fields takes under a second.

## Rarer things
### What a stamp covers
A stamp covers the files of this build that declare the type, its type arguments, and every type that its declaration names, to any depth, including aliases and the types of unexported and skipped fields. It also covers the files that declare an encoding method of any of those. A type that's written in such a method's body counts as if the declaration named it, unless it's a standard one, such as `bytes.Buffer`. So does a name there that may or may not be a type.

A stamp is the start of the SHA-256 of a list of those files' hashes, ordered by name and then by hash, so you can check one:

    cd "$(go env GOROOT)/src"
    sha256sum time/time.go time/zoneinfo.go | sha256sum | cut -c -16

**Some stamps change when you upgrade** from a fieldaudit that didn't read methods' bodies. If a body names a type in a file that wasn't covered, the review is due again. Read that file before you sign it off, as it may have changed unnoticed.

Types that differ only by aliases, such as `Box[Label]` and `Box[Word]`, are one type, with the name and the stamp of the first that's found. That search starts with the list that names the most types. If adding a list changes the spelling, the review is due until you sign off that one too.

### Modules that use C
If CGO_ENABLED isn't 0 or 1, Go decides by looking for a C compiler. The audit doesn't guess: where that decides whether a file outside the standard library is read, it stops and names the file. Set CGO_ENABLED to what `go env CGO_ENABLED` prints where the feed is built.

A review depends on C wherever C could change which method or fields write the value, as an embedded `Box[C.int]` may cancel or outrank a MarshalText. An ordinary field of `type Level C.int`, with a method of its own, doesn't.

A type can't be signed off if its name is printed with "invalid type" in place of some part, as `Box[[]Pair[C.int, Item]]` is, or has an alias for such a part, as `Box[[]Count]` does after `type Count = C.int`. Its review has no lines about covered files or signing off. But go/types takes `Box[interface{ Getter[C.int] }]` for `Box[any]` if it finds that first, and then a stamp can't see the difference.

### A link in GOROOT
If GOROOT's `src` is a link to somewhere else, the sandbox may not follow it, and the audit stops and says so. Name it too, which lets the audit read where it leads, and changes nothing in the report:

    tmp/main . approved.txt --goroot "$(go env GOROOT)" --goroot-src "$(go env GOROOT)/src"

### Quotes in tags
GOFLAGS and each `--tags` are split as Go splits them, so in `-tags="prod"` the quotes are part of the tag. The audit stops if Go can't split one.

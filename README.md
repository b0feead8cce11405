# fieldaudit

Lists the keys that Go's `encoding/json` can really publish for a type, with the field that each comes from, and compares them with an approved list. It catches the internal note that reaches a public feed because somebody added a field to a shared struct.

It's written in Stet, and calls Go's go/parser and go/types in a sandbox that can only read. The audited code is never run.

## Running it
Building needs Go 1.24 or later. Keep the folder main.foreign beside the program.

    stet build
    tmp/main testdata/portal testdata/portal/approved.txt --goroot "$(go env GOROOT)"

That prints:

    example.gov/portal/feed.Permit
      approved    issued  Permit.Issued (feed/feed.go:13)
      approved    id      Permit.Record.ID (shared/shared.go:4)
      UNAPPROVED  note    Permit.Record.tracking.Note (shared/shared.go:9)
                            through embedded Record (feed/feed.go:10)
                            through embedded tracking (shared/shared.go:5)
      lost        Phone   Permit.Office.Phone (shared/shared.go:12)
                            cancels with Permit.Inspector.Phone (shared/shared.go:14)
      lost        Phone   Permit.Inspector.Phone (shared/shared.go:14)
                            cancels with Permit.Office.Phone (shared/shared.go:12)
      REVIEW      issued  Permit.Issued (feed/feed.go:13)
                            time.Time has the method (time.Time).MarshalJSON (time/time.go:1591)

    FAILED: 3 keys, 1 unapproved, 2 lost fields, 1 to review by hand

The first argument is the folder that has go.mod. If the module imports other modules, run `go mod vendor` there first, since the module cache isn't read. One run audits one build, so give it the `--tags a,b`, GOOS, GOARCH and CGO_ENABLED that the feed is built with.

| Status | Meaning |
|-|-|
| approved, UNAPPROVED | A key that can appear, which is or isn't on the list |
| lost | Fields that cancel each other, so that none of them appears |
| hidden | A field that a shallower or a tagged one outranks |
| REVIEW | A type with an encoding method, an interface, a type from C, or one that JSON can't hold. Check its JSON by hand |
| unused | An approved key that wasn't found |

It exits with 0 if all is approved, 1 if a key is unapproved, 2 if it couldn't finish the audit, and 3 if only reviews by hand remain.

## The approved list
Name each published type by its import path, and indent its approved keys below it. To start a list, name just the type, and copy from the report the keys that you approve.

    # A comment has a line to itself.
    example.gov/portal/feed.Permit
      id
      issued

| Write | For |
|-|-|
| `holder.name` | A key inside an object. `holder` needs its own line, and doesn't cover what's in it |
| `holders[].name` | A key inside each item of an array |
| `labels.*` | The keys of a Go map. It isn't a wildcard, and covers no struct's fields |
| `parent.**` | The place where a recursive type repeats the keys of an enclosing object |
| `"post.code"` | A name with a space, or with punctuation other than `_-@$:` |

Every route to a field is a key of its own, so types that all point to each other have very many. Nine such types gave 2 million keys, and took 11 s and 5 GB. A struct of 100,000 fields takes under a second.

## What's proved
- Among the fields that were found for a struct, one gets its name exactly when it beats every rival, by depth and then by tagging. No name goes to two fields. Those that tie for first all cancel, and no deeper field takes their place. Listing them as lost is only tested.
- Every key that was found keeps its chain of fields, and is approved exactly when its whole path is on the list.
- Wherever the expansion reached a type that was found to have an encoding method, it's marked for review. Nothing on the list removes that mark, or a lost field.
- The verdict is a failure exactly when a key is unapproved, and a pass exactly when none is and nothing is marked for review.

## What's only tested
Finding the fields, keys and methods is only tested: reading Go source and tags, lifting embedded fields, and following pointers, containers and recursion. test/against_go.py checks that work on 1,500 random types, by comparing each key and its origin with what `encoding/json` really writes. Reading the approved list, printing the report, the exit codes and refusing source that has errors are only tested too. That Go returns one type for each name is checked on every run.

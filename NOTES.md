# Notes

## Open questions about the spec
- **Which types are published?** The spec doesn't say how they're named. Here the approved list names them, so a feed whose type isn't on the list isn't audited.
- **Should a review by hand fail a build?** Any feed with a `time.Time` has one, for ever. So it has an exit code of its own, 3, and the team can choose.
- **Which encoder writes the feed?** Taken to be Go's `encoding/json`, and not `encoding/json/v2` or a third party's.

## Rules that must always hold
1. Every key that my feed can show is listed with the field that it comes from, or lies under something that's marked for review.
2. Every key that's missing from the approved list is reported, with the chain of fields that exposes it.
3. When fields compete for a name, the shallowest gets it, and then the tagged one. No name goes to two fields.
4. Fields that cancel each other are listed as lost, and no deeper field takes their place.
5. A type with its own encoding method is always marked for review, whatever the approved list says.
6. An audit never passes while a key is unapproved, a review is due, or the source couldn't be read in full.

// Package typeids numbers Go's types from 0, in the order that they're first found.
//
// Identical types share an id in two cases. go/types can make several objects for one instance of a
// generic type. And encoding/json notices when it lifts from the same struct twice, even if that was
// written out twice. Any other unnamed struct keeps an id of its own, so that its fields keep their
// positions.
package typeids

import (
	"go/types"
	"strings"
)

type Table struct {
	buckets map[bucket][]entry
	size    int
}

type entry struct {
	goType types.Type
	id     int
}

// Types share an id if they're identical and are in the same bucket.
type bucket struct {
	object     types.Type // It's nil for an embedded struct, which goes by fieldNames.
	fieldNames string
	isEmbedded bool
}

func NewTable() *Table { return &Table{buckets: map[bucket][]entry{}} }

// IDOf takes a type that isn't an alias, and gives it the next id if it's new.
func (table *Table) IDOf(t types.Type, isEmbedded bool) (id int, isNew bool) {
	key := bucketOf(t, isEmbedded)
	for _, known := range table.buckets[key] {
		if types.Identical(known.goType, t) {
			return known.id, false
		}
	}
	id = table.size
	table.size++
	table.buckets[key] = append(table.buckets[key], entry{t, id})
	return id, true
}

func bucketOf(t types.Type, isEmbedded bool) bucket {
	switch t := t.(type) {
	case *types.Named:
		return bucket{object: t.Origin()}
	case *types.Struct:
		if isEmbedded {
			var names []string
			for field := range t.Fields() {
				names = append(names, field.Name())
			}
			return bucket{fieldNames: strings.Join(names, " "), isEmbedded: true}
		}
	case *types.Pointer:
		// After `type P = *struct{...}`, one pointer may be both embedded and an ordinary field's
		// type. Its struct has another id where it's embedded, so the pointer needs two as well.
		return bucket{object: t, isEmbedded: isEmbedded}
	}
	return bucket{object: t}
}

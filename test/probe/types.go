package probe

import (
	"encoding/json"
	"reflect"
	"slices"
)

// A description is what reflection says of a type. Other types are given by their index in a table.
type description struct {
	Kind      string
	Elem      int
	Fields    []fieldDescription
	HasMethod bool
}

type fieldDescription struct {
	Name                  string
	Type                  int
	TagName               string // Empty unless the tag gives a name that encoding/json accepts.
	IsEmbedded, IsSkipped bool
	IsExported            bool
}

type table struct {
	Types []description
	Roots []int
	ids   map[reflect.Type]int
}

func (tb *table) add(t reflect.Type) int {
	if id, isKnown := tb.ids[t]; isKnown {
		return id
	}
	id := len(tb.Types)
	tb.ids[t] = id
	tb.Types = append(tb.Types, description{})

	found := description{Kind: t.Kind().String(), Fields: []fieldDescription{}, HasMethod: hasMethod(t)}
	switch t.Kind() {
	case reflect.Pointer, reflect.Slice, reflect.Array, reflect.Map:
		found.Elem = tb.add(t.Elem())
	case reflect.Struct:
		for i := range t.NumField() {
			field := t.Field(i)
			name, isSkipped := readTag(field.Tag)
			found.Fields = append(found.Fields, fieldDescription{
				field.Name, tb.add(field.Type), name, field.Anonymous, isSkipped, field.IsExported(),
			})
		}
	}
	tb.Types[id] = found
	return id
}

func hasMethod(t reflect.Type) bool {
	names := []string{"MarshalJSON", "MarshalText", "MarshalJSONTo", "AppendText"}
	return slices.ContainsFunc(names, func(name string) bool {
		_, has := reflect.PointerTo(t).MethodByName(name)
		return has
	})
}

// readTag finds out what a tag means by having encoding/json write a field that has it.
func readTag(tag reflect.StructTag) (name string, isSkipped bool) {
	field := reflect.StructField{Name: "Untagged", Type: reflect.TypeFor[string](), Tag: tag}
	value := reflect.New(reflect.StructOf([]reflect.StructField{field})).Elem()
	value.Field(0).SetString("not empty")

	var keys map[string]string
	if text, err := json.Marshal(value.Interface()); err != nil || json.Unmarshal(text, &keys) != nil {
		panic(tag)
	}
	for key := range keys {
		if key != field.Name {
			name = key
		}
	}
	return name, len(keys) == 0
}

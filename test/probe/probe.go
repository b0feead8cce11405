// Package probe shows against_go.py what encoding/json really publishes.
package probe

import (
	"encoding/json"
	"os"
	"reflect"
)

// Print writes a line of JSON for each value's type. Each string in it is the chain of fields that
// holds that string. Chains of up to depth fields are all filled in. A last line describes the
// types.
func Print(depth int, pointers ...any) {
	types := table{ids: map[reflect.Type]int{}}
	for _, pointer := range pointers {
		value := reflect.ValueOf(pointer).Elem()
		fill(value, value.Type().Name(), depth, false)
		printLine(value.Interface())
		types.Roots = append(types.Roots, types.add(value.Type()))
	}
	printLine(types)
}

func printLine(value any) {
	if err := json.NewEncoder(os.Stdout).Encode(value); err != nil {
		panic(err)
	}
}

func fill(value reflect.Value, chain string, depth int, isEmbedded bool) {
	// This makes an unexported field settable.
	value = reflect.NewAt(value.Type(), value.Addr().UnsafePointer()).Elem()
	switch value.Kind() {
	case reflect.String:
		value.SetString(chain)
	case reflect.Interface:
		value.Set(reflect.ValueOf(chain))
	case reflect.Struct:
		for i := range value.NumField() {
			field := value.Type().Field(i)
			fill(value.Field(i), chain+"."+field.Name, depth-1, field.Anonymous)
		}
	case reflect.Array:
		fill(value.Index(0), chain, depth, false)
	case reflect.Pointer:
		// A promoted method would panic on a nil pointer.
		if depth >= 0 || isEmbedded && value.NumMethod() > 0 {
			value.Set(reflect.New(value.Type().Elem()))
			fill(value.Elem(), chain, depth, false)
		}
	case reflect.Slice:
		if depth >= 0 {
			value.Set(reflect.MakeSlice(value.Type(), 1, 1))
			fill(value.Index(0), chain, depth, false)
		}
	case reflect.Map:
		if depth >= 0 {
			item := reflect.New(value.Type().Elem()).Elem()
			fill(item, chain, depth, false)
			value.Set(reflect.MakeMap(value.Type()))
			value.SetMapIndex(reflect.ValueOf("MAP KEY"), item)
		}
	}
}

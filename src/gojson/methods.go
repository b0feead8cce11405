// Package gojson says what encoding/json makes of a type's methods and a field's tag.
package gojson

import (
	"go/types"
	"slices"
)

// CalledMethods are the encoding methods that encoding/json knows, in the order that it tries them.
var CalledMethods = []string{"MarshalJSON", "MarshalText"}

// Only encoding/json/v2 knows the last two.
var encodingMethods = slices.Concat(CalledMethods, []string{"MarshalJSONTo", "AppendText"})

func IsEncodingMethod(name string) bool { return slices.Contains(encodingMethods, name) }

// A Method is an encoding method that a type declares, or gets by embedding.
type Method struct {
	*types.Func
	IsUsable     bool // encoding/json knows its name, and it has the right signature.
	NeedsAddress bool
	IsPromoted   bool
}

// MethodsOf takes a type that isn't an alias.
func MethodsOf(t types.Type) []Method {
	if !mayHaveMethods(t) {
		return nil
	}
	var methods []Method
	for _, name := range encodingMethods {
		method, needsAddress := methodOf(t, name), false
		if method == nil {
			method, needsAddress = methodOf(types.NewPointer(t), name), true
		}
		if method != nil {
			methods = append(methods, Method{
				Func:         method,
				IsUsable:     slices.Contains(CalledMethods, name) && isMarshaler(method),
				NeedsAddress: needsAddress,
				IsPromoted:   isPromoted(t, name),
			})
		}
	}
	return methods
}

// A pointer's methods are listed on the type that it points to.
func mayHaveMethods(t types.Type) bool {
	switch t.Underlying().(type) {
	case *types.Pointer:
		return false
	case *types.Struct, *types.Interface:
		return true
	}
	_, isNamed := t.(*types.Named)
	return isNamed
}

// CanBeKey says whether encoding/json can write a map whose keys have this type.
func CanBeKey(t types.Type) bool {
	basic, isBasic := t.Underlying().(*types.Basic)
	if isBasic && basic.Info()&(types.IsString|types.IsInteger) != 0 {
		return true
	}
	method := methodOf(t, "MarshalText")
	return method != nil && isMarshaler(method)
}

// methodOf returns a method in t's method set, which may be a promoted one, or else nil.
func methodOf(t types.Type, name string) *types.Func {
	found, _, _ := types.LookupFieldOrMethod(t, false, nil, name)
	method, _ := found.(*types.Func)
	return method
}

func isPromoted(t types.Type, method string) bool {
	_, route, _ := types.LookupFieldOrMethod(t, true, nil, method)
	return len(route) > 1
}

// isMarshaler says whether a method is a func() ([]byte, error).
func isMarshaler(method *types.Func) bool {
	results := method.Signature().Results()
	return method.Signature().Params().Len() == 0 && results.Len() == 2 &&
		types.Identical(results.At(0).Type(), types.NewSlice(types.Typ[types.Byte])) &&
		types.Identical(results.At(1).Type(), types.Universe.Lookup("error").Type())
}

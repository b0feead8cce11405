package gosource

import (
	"cmp"
	"fmt"
	"go/ast"
	"go/build"
	"go/types"
	"path"
	"regexp"
	"slices"
)

// listWithoutC lists a package as a build without cgo does, even if "cgo" is among the tags.
func listWithoutC(context build.Context, source location) (*build.Package, error) {
	context.CgoEnabled = false
	context.BuildTags = slices.DeleteFunc(
		slices.Clone(context.BuildTags), func(tag string) bool { return tag == "cgo" })
	return context.ImportDir(source.folder(), 0)
}

// listIfSameWithoutCgo is for a build whose CGO_ENABLED isn't known. It fails if that decides a file.
func listIfSameWithoutCgo(context build.Context, source location) (*build.Package, error) {
	context.CgoEnabled = true
	with, err := context.ImportDir(source.folder(), 0)
	if !slices.Contains(with.AllTags, "cgo") {
		return with, err
	}

	// A listing has its files even if it comes with an error, such as that there are none.
	context.CgoEnabled = false
	without, errWithout := context.ImportDir(source.folder(), 0)
	names := goFilesOf(with)
	for _, name := range slices.Concat(names, without.GoFiles) {
		if slices.Contains(names, name) != slices.Contains(without.GoFiles, name) {
			return nil, fmt.Errorf(
				"cgo decides whether %s is built, so set CGO_ENABLED to 0 or 1, as in the feed's build",
				path.Join(source.below, name))
		}
	}
	return with, cmp.Or(err, errWithout)
}

// go/types gives up on any type that's written with a name from C, even Box[C.int].
var invalid = types.Type(types.Typ[types.Invalid])

// HasUnknownMembers says whether t comes from C, or embeds such a type at any depth.
func (m *Module) HasUnknownMembers(t types.Type) bool {
	return m.importsC && slices.ContainsFunc(slices.Concat(embeddedByDepth(t)...), isUnknown)
}

// IsMemberUpToC says whether C could add, cancel or outrank t's method or field of this name. It can
// if t may get one that go/types can't see, from a place that's no deeper than any that it can see.
func (m *Module) IsMemberUpToC(t types.Type, name string) bool {
	if !m.HasUnknownMembers(t) {
		return false
	}

	// A declared type has only its own methods, unless it's a struct that embeds something.
	if named, ok := t.(*types.Named); ok && t.Underlying() == invalid {
		if len(embeddedFields(m.outlineOf(named))) == 0 {
			return false
		}
	}
	levels := embeddedByDepth(t)
	if route := routeTo(t, name); route != nil {
		levels = levels[:min(len(route), len(levels))]
	}
	return slices.ContainsFunc(slices.Concat(levels...), func(inner types.Type) bool {
		return isUnknown(inner) && routeTo(inner, name) == nil
	})
}

// MayBeCString says whether t comes from C and may be a string, as a typedef of _GoString_ is.
func (m *Module) MayBeCString(t types.Type) bool {
	named, ok := t.(*types.Named)
	if !ok || t.Underlying() != invalid {
		return false
	}
	outline := m.outlineOf(named)
	return outline == invalid || outline == types.Typ[types.String]
}

// routeTo has a step for each embedded field on the way to a member, and one for the member. Members
// that cancel each other have a route too.
func routeTo(t types.Type, name string) []int {
	_, route, _ := types.LookupFieldOrMethod(t, true, nil, name)
	return route
}

// isUnknown says whether go/types may be missing some of the members that t has itself.
func isUnknown(t types.Type) bool {
	if face, ok := t.Underlying().(*types.Interface); ok {
		return slices.ContainsFunc(slices.Collect(face.EmbeddedTypes()), isUnknown)
	}
	return t.Underlying() == invalid
}

// embeddedByDepth returns t, then the types that it embeds, and so on. Each comes where it's first
// found, and without its pointer.
func embeddedByDepth(t types.Type) [][]types.Type {
	var levels [][]types.Type
	seen := map[types.Type]bool{}
	for found := []types.Type{t}; len(found) > 0; {
		var level, deeper []types.Type
		for _, each := range found {
			if pointer, ok := each.Underlying().(*types.Pointer); ok {
				each = pointer.Elem()
			}
			if !seen[each] {
				seen[each] = true
				level, deeper = append(level, each), append(deeper, embeddedFields(each)...)
			}
		}
		levels, found = append(levels, level), deeper
	}
	return levels
}

func embeddedFields(t types.Type) []types.Type {
	var embedded []types.Type
	if parent, ok := t.Underlying().(*types.Struct); ok {
		for field := range parent.Fields() {
			if field.Embedded() {
				embedded = append(embedded, field.Type())
			}
		}
	}
	return embedded
}

var cNumber = regexp.MustCompile(`^([su]?char|u?(short|int|long|longlong)|float|double|enum_.+)$`)

// outlineOf follows declarations to a type of the same kind as t, or returns invalid if only C knows
// its kind. For an instance of a generic struct, that has the same fields.
func (m *Module) outlineOf(t *types.Named) types.Type {
	// go/types doesn't notice a cycle that has C in it, such as `type A[T any] A[C.int]`.
	seen := map[*types.TypeName]bool{}
	for name := t.Origin().Obj(); !seen[name]; {
		seen[name] = true
		if underlying := name.Type().Underlying(); underlying != invalid {
			return underlying
		}
		declared := m.declarations[name]
		switch written := ast.Unparen(declared.spec.Type).(type) {
		case *ast.ArrayType:
			return types.NewArray(invalid, -1)
		case *ast.Ident, *ast.SelectorExpr, *ast.IndexExpr, *ast.IndexListExpr:
			if names := namesIn(written, declared.scope); len(names) > 0 {
				name = names[0]
			} else if inC, ok := written.(*ast.SelectorExpr); ok && cNumber.MatchString(inC.Sel.Name) {
				return types.Typ[types.Int]
			}
		}
	}
	return invalid
}

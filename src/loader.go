// The Go side of loader.stet. It copies into a Graph what go/types and the packages beside it find.
package main

import (
	"encoding/hex"
	"fmt"
	"go/types"

	"fieldaudit/src/coverage"
	"fieldaudit/src/gojson"
	"fieldaudit/src/gosource"
	"fieldaudit/src/typeids"
)

func Load(
	moduleFolder, goRoot, extraGrant string, tagLists []string, hasCgo *bool, names []TypeName,
) (Loaded, error) {
	build := gosource.Build{GoRoot: goRoot, TagLists: tagLists, HasCgo: hasCgo}
	if extraGrant != goRoot {
		build.GoRootSrc = &extraGrant
	}
	module, err := gosource.Open(moduleFolder, build, gojson.IsEncodingMethod)
	if err != nil {
		return Loaded{}, err
	}
	builder := graphBuilder{module: module, ids: typeids.NewTable(), covered: coverage.NewIndex(module)}
	var roots []Int
	for _, name := range names {
		root, err := module.Lookup(name.ImportPath, name.Name)
		if err != nil {
			return Loaded{}, err
		}
		roots = append(roots, builder.addType(root))
	}
	return Loaded{Graph: builder.graph(), Roots: roots}, nil
}

type graphBuilder struct {
	module  *gosource.Module
	ids     *typeids.Table
	covered *coverage.Index
	types   []GoType // By id.
	fields  []Field
}

func (b *graphBuilder) graph() Graph {
	graph := Graph{Types: b.types, Fields: b.fields}
	for _, declaration := range b.covered.Declarations {
		graph.Declarations = append(graph.Declarations, Declaration(declaration))
	}
	for _, file := range b.covered.Files {
		hash := hex.EncodeToString(file.SHA256[:])
		graph.Files = append(graph.Files, SourceFile{Name: file.Name, Sha256: hash})
	}
	return graph
}

func (b *graphBuilder) addType(t types.Type) Int { return b.addTypeAs(t, false) }

func (b *graphBuilder) addTypeAs(t types.Type, isEmbedded bool) Int {
	t = types.Unalias(t)
	id, isNew := b.ids.IDOf(t, isEmbedded)
	if isNew {
		// Its place is kept first, since its parts come after it, and may refer back to it.
		b.types = append(b.types, GoType{})
		found := b.describe(t, isEmbedded)
		b.types[id] = found
	}
	return id
}

// describe adds the types and the fields that t leads to, and returns its own entry.
func (b *graphBuilder) describe(t types.Type, isEmbedded bool) GoType {
	found := GoType{Name: nameOf(t), Encoders: b.encodersOf(t), Shape: b.shapeOf(t, isEmbedded)}
	found.UpToC = b.upToC(t, found)
	if named, isNamed := t.(*types.Named); isNamed {
		found.Declarations = b.covered.Add(named)
		found.HasInvalidPart = gosource.HasInvalidPart(named)
	}
	return found
}

func nameOf(t types.Type) string { return types.TypeString(t, (*types.Package).Name) }

func (b *graphBuilder) encodersOf(t types.Type) []Encoder {
	var encoders []Encoder
	for _, method := range gojson.MethodsOf(t) {
		called := CalledAlways
		if !method.IsUsable {
			called = CalledNotAtAll
		} else if method.NeedsAddress {
			called = CalledIfAddressable
		}
		encoders = append(encoders, Encoder{
			Method:     method.Name(),
			Receiver:   nameOf(method.Signature().Recv().Type()),
			Position:   b.module.Position(method.Func),
			Called:     called,
			IsPromoted: method.IsPromoted,
		})
	}
	return encoders
}

// upToC needs the shape and the encoders that were found for t.
func (b *graphBuilder) upToC(t types.Type, found GoType) *UpToC {
	sources := b.methodSourcesOf(t, found.Shape)
	if len(found.Encoders) == 0 && len(sources) == 0 {
		return nil
	}
	var methods []string
	for _, name := range gojson.CalledMethods {
		if b.module.IsMemberUpToC(t, name) {
			methods = append(methods, name)
		}
	}
	fields := b.module.HasUnknownMembers(t) || found.Shape == ShapeOpaque{OpacityFromC}
	isString := b.module.MayBeCString(t)
	if len(sources) == 0 && len(methods) == 0 && !fields && !isString {
		return nil
	}
	return &UpToC{Methods: methods, Fields: fields, IsString: isString, MethodSources: sources}
}

func (b *graphBuilder) methodSourcesOf(t types.Type, shape Shape) []Int {
	fields, _ := shape.(ShapeStruct)
	var sources []Int
	for i, id := range fields.Value {
		field := t.Underlying().(*types.Struct).Field(i)
		isLifted := b.fields[id].Tag == TagUnnamed{} && !types.IsInterface(field.Type())
		if field.Embedded() && !isLifted && b.module.HasUnknownMembers(field.Type()) {
			sources = append(sources, id)
		}
	}
	return sources
}

func (b *graphBuilder) shapeOf(t types.Type, isEmbedded bool) Shape {
	switch t := t.Underlying().(type) {
	case *types.Basic:
		// Any other invalid type comes with an error.
		if t.Kind() == types.Invalid {
			return ShapeOpaque{OpacityFromC}
		}
		if t.Kind() == types.UnsafePointer || t.Info()&types.IsComplex != 0 {
			return ShapeOpaque{OpacityUnsupported}
		}
		return ShapeScalar{}
	case *types.Pointer:
		return ShapePointer{b.addTypeAs(t.Elem(), isEmbedded)}
	case *types.Slice:
		return ShapeSlice{b.addType(t.Elem())}
	case *types.Array:
		if t.Len() == 0 {
			return ShapeScalar{} // It's always [].
		}
		return ShapeArray{b.addType(t.Elem())}
	case *types.Map:
		if !gojson.CanBeKey(t.Key()) {
			// The key may be one of C's integers, or have a method that go/types can't see.
			if t.Key().Underlying() == types.Typ[types.Invalid] ||
				b.module.IsMemberUpToC(t.Key(), "MarshalText") {
				return ShapeOpaque{OpacityFromC}
			}
			return ShapeOpaque{OpacityUnsupported}
		}
		return ShapeMap{Key: b.addType(t.Key()), Value: b.addType(t.Elem())}
	case *types.Struct:
		var fields []Int
		for i := range t.NumFields() {
			fields = append(fields, b.addField(t.Field(i), t.Tag(i)))
		}
		return ShapeStruct{fields}
	case *types.Interface:
		return ShapeOpaque{OpacityInterface}
	case *types.Chan, *types.Signature:
		return ShapeOpaque{OpacityUnsupported}
	}
	panic(fmt.Sprintf("no value has the type %s", t))
}

func (b *graphBuilder) addField(field *types.Var, tags string) Int {
	typeID := b.addTypeAs(field.Type(), field.Embedded())
	b.fields = append(b.fields, Field{
		Name:       field.Name(),
		TypeID:     typeID,
		Tag:        tagOf(tags),
		IsExported: field.Exported(),
		IsEmbedded: field.Embedded(),
		Position:   b.module.Position(field),
	})
	return len(b.fields) - 1
}

func tagOf(tags string) Tag {
	switch name, isSkipped := gojson.ReadTag(tags); {
	case isSkipped:
		return TagSkipped{}
	case name == "":
		return TagUnnamed{}
	default:
		return TagNamed{name}
	}
}

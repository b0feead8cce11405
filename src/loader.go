// The Go side of loader.stet, which copies what go/types found into a Graph.
package main

import (
	"encoding/hex"
	"fmt"
	"go/types"
	"strings"

	"fieldaudit/src/gojson"
	"fieldaudit/src/gosource"
)

func Load(
	moduleFolder, goRoot, extraGrant string, tagLists []string, hasCgo *bool, names []TypeName,
) (Loaded, error) {
	build := gosource.Build{GoRoot: goRoot, TagLists: tagLists, HasCgo: hasCgo}
	if extraGrant != goRoot {
		build.GoRootSrc = &extraGrant
	}
	module, err := gosource.Open(moduleFolder, build, gojson.IsEncodingMethod)
	if err != nil {
		return Loaded{}, err
	}
	builder := graphBuilder{
		module:         module,
		known:          map[any][]knownType{},
		declarationIDs: map[*types.TypeName]Int{},
		fileIDs:        map[*gosource.File]Int{},
	}
	var roots []Int
	for _, name := range names {
		root, err := module.Lookup(name.ImportPath, name.Name)
		if err != nil {
			return Loaded{}, err
		}
		roots = append(roots, builder.addType(root))
	}
	return Loaded{Graph: builder.graph, Roots: roots}, nil
}

type graphBuilder struct {
	module *gosource.Module
	graph  Graph
	known  map[any][]knownType // By bucketOf.

	declarationIDs map[*types.TypeName]Int
	fileIDs        map[*gosource.File]Int
}

type knownType struct {
	goType types.Type
	id     Int
}

// bucketOf gives the same key to the types that have to share an id if they're identical. go/types
// can make several objects for one instance of a generic type. And encoding/json notices when it
// lifts from the same struct twice, even if that was written out twice. Any other struct keeps an
// id of its own, so that its fields keep their positions.
func bucketOf(t types.Type, isEmbedded bool) any {
	switch t := t.(type) {
	case *types.Named:
		return t.Origin()
	case *types.Struct:
		if isEmbedded {
			var names []string
			for field := range t.Fields() {
				names = append(names, field.Name())
			}
			return strings.Join(names, " ")
		}
	case *types.Pointer:
		if isEmbedded {
			return embeddedPointer{t}
		}
	}
	return t
}

type embeddedPointer struct{ *types.Pointer }

func (b *graphBuilder) addType(t types.Type) Int { return b.addTypeAs(t, false) }

func (b *graphBuilder) addTypeAs(t types.Type, isEmbedded bool) Int {
	t = types.Unalias(t)
	bucket := bucketOf(t, isEmbedded)
	for _, known := range b.known[bucket] {
		if types.Identical(known.goType, t) {
			return known.id
		}
	}

	// The id is reserved first, since the type's parts may refer back to it.
	id := len(b.graph.Types)
	b.known[bucket] = append(b.known[bucket], knownType{t, id})
	b.graph.Types = append(b.graph.Types, GoType{Name: nameOf(t), Encoders: b.encodersOf(t)})
	shape := b.shapeOf(t, isEmbedded)
	b.graph.Types[id].Shape = shape
	b.graph.Types[id].UpToC = b.upToC(t, b.graph.Types[id])
	if _, isNamed := t.(*types.Named); isNamed {
		b.graph.Types[id].Declarations = b.addDeclarations(gosource.NamesInType(t))
		b.graph.Types[id].HasInvalidPart = gosource.HasInvalidPart(t)
	}
	return id
}

// addDeclarations leaves out the types that have no file, such as error.
func (b *graphBuilder) addDeclarations(names []*types.TypeName) []Int {
	var ids []Int
	for _, name := range names {
		if b.module.IsDeclared(name) {
			ids = append(ids, b.addDeclaration(name))
		}
	}
	return ids
}

func (b *graphBuilder) addDeclaration(name *types.TypeName) Int {
	if id, isKnown := b.declarationIDs[name]; isKnown {
		return id
	}

	// A promoted method needs no search, as it's declared for a type that this one names.
	files, written := []Int{b.addFileOf(name)}, b.module.NamesInDeclaration(name)
	if named, isNamed := name.Type().(*types.Named); isNamed {
		for method := range named.Methods() {
			if gojson.IsEncodingMethod(method.Name()) {
				files = append(files, b.addFileOf(method))
				written = append(written, b.module.NamesInBody(method)...)
			}
		}
	}

	id := len(b.graph.Declarations)
	b.declarationIDs[name] = id
	b.graph.Declarations = append(b.graph.Declarations, Declaration{Files: files})
	names := b.addDeclarations(written)
	b.graph.Declarations[id].Names = names
	return id
}

func (b *graphBuilder) addFileOf(object types.Object) Int {
	file := b.module.FileOf(object)
	id, isKnown := b.fileIDs[file]
	if !isKnown {
		id = len(b.graph.Files)
		b.fileIDs[file] = id
		hash := hex.EncodeToString(file.SHA256[:])
		b.graph.Files = append(b.graph.Files, SourceFile{Name: file.Name, Sha256: hash})
	}
	return id
}

func nameOf(t types.Type) string { return types.TypeString(t, (*types.Package).Name) }

func (b *graphBuilder) encodersOf(t types.Type) []Encoder {
	var encoders []Encoder
	for _, method := range gojson.MethodsOf(t) {
		called := CalledAlways
		if !method.IsUsable {
			called = CalledNotAtAll
		} else if method.NeedsAddress {
			called = CalledIfAddressable
		}
		encoders = append(encoders, Encoder{
			Method:     method.Name(),
			Receiver:   nameOf(method.Signature().Recv().Type()),
			Position:   b.module.Position(method.Func),
			Called:     called,
			IsPromoted: method.IsPromoted,
		})
	}
	return encoders
}

// upToC needs the shape and the encoders that were found for t.
func (b *graphBuilder) upToC(t types.Type, found GoType) UpToC {
	sources := b.methodSourcesOf(t, found.Shape)
	if len(found.Encoders) == 0 && len(sources) == 0 {
		return UpToC{}
	}
	var methods []string
	for _, name := range gojson.CalledMethods {
		if b.module.MayHideMember(t, name) {
			methods = append(methods, name)
		}
	}
	return UpToC{
		Methods:       methods,
		Fields:        b.module.HasUnknownMembers(t) || found.Shape == ShapeOpaque{OpacityFromC},
		IsString:      b.module.MayBeCString(t),
		MethodSources: sources,
	}
}

func (b *graphBuilder) methodSourcesOf(t types.Type, shape Shape) []Int {
	fields, _ := shape.(ShapeStruct)
	var sources []Int
	for i, id := range fields.Value {
		field := t.Underlying().(*types.Struct).Field(i)
		isLifted := b.graph.Fields[id].Tag == TagUnnamed{} && !types.IsInterface(field.Type())
		if field.Embedded() && !isLifted && b.module.HasUnknownMembers(field.Type()) {
			sources = append(sources, id)
		}
	}
	return sources
}

func (b *graphBuilder) shapeOf(t types.Type, isEmbedded bool) Shape {
	switch t := t.Underlying().(type) {
	case *types.Basic:
		// Any other invalid type comes with an error.
		if t.Kind() == types.Invalid {
			return ShapeOpaque{OpacityFromC}
		}
		if t.Kind() == types.UnsafePointer || t.Info()&types.IsComplex != 0 {
			return ShapeOpaque{OpacityUnsupported}
		}
		return ShapeScalar{}
	case *types.Pointer:
		return ShapePointer{b.addTypeAs(t.Elem(), isEmbedded)}
	case *types.Slice:
		return ShapeSlice{b.addType(t.Elem())}
	case *types.Array:
		if t.Len() == 0 {
			return ShapeScalar{} // It's always [].
		}
		return ShapeArray{b.addType(t.Elem())}
	case *types.Map:
		if !gojson.CanBeKey(t.Key()) {
			// The key may be one of C's integers, or have a method that go/types can't see.
			if t.Key().Underlying() == types.Typ[types.Invalid] ||
				b.module.MayHideMember(t.Key(), "MarshalText") {
				return ShapeOpaque{OpacityFromC}
			}
			return ShapeOpaque{OpacityUnsupported}
		}
		return ShapeMap{Key: b.addType(t.Key()), Value: b.addType(t.Elem())}
	case *types.Struct:
		var fields []Int
		for i := range t.NumFields() {
			fields = append(fields, b.addField(t.Field(i), t.Tag(i)))
		}
		return ShapeStruct{fields}
	case *types.Interface:
		return ShapeOpaque{OpacityInterface}
	case *types.Chan, *types.Signature:
		return ShapeOpaque{OpacityUnsupported}
	}
	panic(fmt.Sprintf("no value has the type %s", t))
}

func (b *graphBuilder) addField(field *types.Var, tags string) Int {
	typeID := b.addTypeAs(field.Type(), field.Embedded())
	b.graph.Fields = append(b.graph.Fields, Field{
		Name:       field.Name(),
		TypeID:     typeID,
		Tag:        tagOf(tags),
		IsExported: field.Exported(),
		IsEmbedded: field.Embedded(),
		Position:   b.module.Position(field),
	})
	return len(b.graph.Fields) - 1
}

func tagOf(tags string) Tag {
	switch name, isSkipped := gojson.ReadTag(tags); {
	case isSkipped:
		return TagSkipped{}
	case name == "":
		return TagUnnamed{}
	default:
		return TagNamed{name}
	}
}

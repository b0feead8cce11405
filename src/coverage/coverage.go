// Package coverage records the declarations and the files that a type's stamp may cover.
package coverage

import (
	"go/types"

	"fieldaudit/src/gojson"
	"fieldaudit/src/gosource"
)

// In an Index, an id is a position in Declarations or in Files.
type Index struct {
	Declarations []Declaration
	Files        []*gosource.File

	module         *gosource.Module
	declarationIDs map[*types.TypeName]int
	fileIDs        map[*gosource.File]int
}

// A Declaration has the ids that go_types.stet describes under the same name.
type Declaration struct{ Names, Files []int }

func NewIndex(module *gosource.Module) *Index {
	return &Index{
		module:         module,
		declarationIDs: map[*types.TypeName]int{},
		fileIDs:        map[*gosource.File]int{},
	}
}

// Add returns the declarations of a type and its arguments, and records all that they lead to.
func (x *Index) Add(t *types.Named) []int { return x.addDeclarations(gosource.NamesInType(t)) }

// addDeclarations leaves out the types that have no file, such as error.
func (x *Index) addDeclarations(names []*types.TypeName) []int {
	var ids []int
	for _, name := range names {
		if x.module.IsDeclared(name) {
			ids = append(ids, x.addDeclaration(name))
		}
	}
	return ids
}

func (x *Index) addDeclaration(name *types.TypeName) int {
	if id, isKnown := x.declarationIDs[name]; isKnown {
		return id
	}

	// A promoted method needs no search, as it's declared for a type that this one names.
	files, written := []int{x.addFileOf(name)}, x.module.NamesInDeclaration(name)
	if named, isNamed := name.Type().(*types.Named); isNamed {
		for method := range named.Methods() {
			if gojson.IsEncodingMethod(method.Name()) {
				files = append(files, x.addFileOf(method))
				written = append(written, x.module.NamesInBody(method)...)
			}
		}
	}

	id := len(x.Declarations)
	x.declarationIDs[name] = id
	x.Declarations = append(x.Declarations, Declaration{Files: files})
	names := x.addDeclarations(written)
	x.Declarations[id].Names = names
	return id
}

func (x *Index) addFileOf(object types.Object) int {
	file := x.module.FileOf(object)
	id, isKnown := x.fileIDs[file]
	if !isKnown {
		id = len(x.Files)
		x.fileIDs[file] = id
		x.Files = append(x.Files, file)
	}
	return id
}

// Package gosource type-checks a module's packages from their source. It finds imports by itself,
// because the sandbox doesn't let it run the go command.
package gosource

import (
	"fmt"
	"go/ast"
	"go/build"
	"go/token"
	"go/types"
	"strings"
)

// A Module loads packages as they're asked for, and each only once.
type Module struct {
	path     string
	folder   string
	standard standardLibrary
	files    *token.FileSet
	context  build.Context
	// If it isn't, then each package has to have the same files with cgo and without.
	isCgoKnown bool
	// A package is nil here while it's being checked.
	packages map[string]*types.Package
	// Why the vendor folder can't be used. That only matters if a package is needed from it.
	vendorError error
	// Says, by a method's name, whether NamesInBody will be asked about it.
	needsBody func(method string) bool
	// These are noted as each package is read.
	sources      map[*token.File]*File
	declarations map[*types.TypeName]declaration
	bodies       map[token.Pos]body // By the position of the method's name.
	importsC     bool               // If no package does, no type need be searched for one from C.
}

// Open reads the go.mod in folder.
func Open(folder string, given Build, needsBody func(string) bool) (*Module, error) {
	mod, err := readGoMod(folder)
	if err != nil {
		return nil, err
	}
	flags, err := goFlags()
	if err != nil {
		return nil, err
	}
	context, err := buildContext(given, flags)
	if err != nil {
		return nil, err
	}
	standard, err := findStandardLibrary(given)
	if err != nil {
		return nil, err
	}
	return &Module{
		path:        mod.path,
		folder:      folder,
		standard:    standard,
		files:       token.NewFileSet(),
		context:     context,
		isCgoKnown:  given.HasCgo != nil,
		packages:    map[string]*types.Package{"unsafe": types.Unsafe},
		vendorError: checkVendor(folder, mod, flags),
		needsBody:   needsBody,

		sources:      map[*token.File]*File{},
		declarations: map[*types.TypeName]declaration{},
		bodies:       map[token.Pos]body{},
	}, nil
}

// Lookup finds a type by its name in a package. The name may have type arguments.
func (m *Module) Lookup(importPath, name string) (types.Type, error) {
	pkg, err := m.Import(importPath)
	if err != nil {
		return nil, err
	}
	// Eval also knows Go's own types, so feed.string would pass in place of feed.String.
	declared, _, _ := strings.Cut(name, "[")
	found, err := types.Eval(m.files, pkg, token.NoPos, name)
	if err != nil || !found.IsType() || pkg.Scope().Lookup(declared) == nil {
		return nil, fmt.Errorf("%s has no type %s", importPath, name)
	}
	if t, ok := found.Type.(generic); ok && t.TypeParams().Len() > t.TypeArgs().Len() {
		return nil, fmt.Errorf("%s.%s is generic, so give its type arguments", importPath, name)
	}
	return found.Type, nil
}

// A generic is a named type or an alias.
type generic interface {
	TypeParams() *types.TypeParamList
	TypeArgs() *types.TypeList
}

// Import implements types.Importer.
func (m *Module) Import(importPath string) (*types.Package, error) {
	if pkg, isKnown := m.packages[importPath]; isKnown {
		if pkg == nil {
			return nil, fmt.Errorf("%s is in an import cycle", importPath)
		}
		return pkg, nil
	}
	m.packages[importPath] = nil

	source, err := m.locate(importPath)
	if err != nil {
		return nil, err
	}
	listing, err := m.chooseFiles(source)
	if err != nil {
		return nil, err
	}
	files, err := m.parse(source, goFilesOf(listing))
	if err != nil {
		return nil, err
	}
	info := types.Info{Scopes: map[ast.Node]*types.Scope{}}
	pkg, err := m.checkerFor(source).Check(importPath, m.files, files, &info)
	if err != nil {
		return nil, err
	}
	m.noteDeclarations(pkg, files, info.Scopes)
	m.noteBodies(files, info.Scopes)
	m.importsC = m.importsC || len(listing.CgoFiles) > 0
	m.packages[importPath] = pkg
	return pkg, nil
}

func (m *Module) checkerFor(source location) *types.Config {
	config := &types.Config{
		Importer:         m,
		IgnoreFuncBodies: true,
		FakeImportC:      true,
		Sizes:            types.SizesFor("gc", m.context.GOARCH),
	}
	if source.isStandard {
		config.Importer = standardImporter{m}
	}
	return config
}

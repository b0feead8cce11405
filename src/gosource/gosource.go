// Package gosource type-checks a module's packages from their source. It finds imports by itself,
// because the sandbox doesn't let it run the go command.
package gosource

import (
	"cmp"
	"crypto/sha256"
	"errors"
	"fmt"
	"go/ast"
	"go/build"
	"go/parser"
	"go/token"
	"go/types"
	"io/fs"
	"os"
	"path"
	"path/filepath"
	"slices"
	"strings"
	"syscall"
)

// A Module loads packages as they're asked for, and each only once.
type Module struct {
	path     string
	folder   string
	standard string // The standard library's folder.
	files    *token.FileSet
	context  build.Context
	// If it isn't, then context has cgo, and each package has to have the same files without it.
	isCgoKnown bool
	// A package is nil here while it's being checked.
	packages map[string]*types.Package
	// Why the standard library or the vendor folder can't be used. That only matters if a package is
	// needed from it.
	standardError, vendorError error
	// Says, by a method's name, whether NamesInBody will be asked about it.
	needsBody func(method string) bool
	// These are noted as each package is read.
	sources      map[*token.File]*File
	declarations map[*types.TypeName]declaration
	bodies       map[token.Pos]body // By the position of the method's name.
	importsC     bool               // If no package does, no type need be searched for one from C.
}

// Open reads the go.mod in folder.
func Open(folder string, given Build, needsBody func(string) bool) (*Module, error) {
	mod, err := readGoMod(folder)
	if err != nil {
		return nil, err
	}
	flags, err := goFlags()
	if err != nil {
		return nil, err
	}
	context, err := buildContext(given, flags)
	if err != nil {
		return nil, err
	}
	standard := filepath.Join(given.GoRoot, "src")
	if !isSameFolder(given.GoSource, given.GoRoot) && !isSameFolder(given.GoSource, standard) {
		return nil, fmt.Errorf("--goroot-src has to be %s, or where that leads", standard)
	}
	return &Module{
		path:          mod.path,
		folder:        folder,
		standard:      standard,
		files:         token.NewFileSet(),
		context:       context,
		isCgoKnown:    given.HasCgo != nil,
		packages:      map[string]*types.Package{"unsafe": types.Unsafe},
		standardError: checkLink(standard),
		vendorError:   checkVendor(folder, mod, flags),
		needsBody:     needsBody,

		sources:      map[*token.File]*File{},
		declarations: map[*types.TypeName]declaration{},
		bodies:       map[token.Pos]body{},
	}, nil
}

func isSameFolder(a, b string) bool {
	first, _ := os.Stat(a)
	second, _ := os.Stat(b)
	return a == b || os.SameFile(first, second)
}

// checkLink fails if the standard library is behind a link that the sandbox won't follow.
func checkLink(standard string) error {
	_, notLink := os.Readlink(standard)
	if _, err := os.ReadDir(standard); notLink == nil && errors.Is(err, fs.ErrPermission) {
		return fmt.Errorf("GOROOT's src is a link, so add --goroot-src %q", standard)
	}
	return nil
}

// Lookup finds a type by its name in a package. The name may have type arguments.
func (m *Module) Lookup(importPath, name string) (types.Type, error) {
	pkg, err := m.Import(importPath)
	if err != nil {
		return nil, err
	}
	// Eval also knows Go's own types, so feed.string would pass in place of feed.String.
	declared, _, _ := strings.Cut(name, "[")
	found, err := types.Eval(m.files, pkg, token.NoPos, name)
	if err != nil || !found.IsType() || pkg.Scope().Lookup(declared) == nil {
		return nil, fmt.Errorf("%s has no type %s", importPath, name)
	}
	if t, ok := found.Type.(generic); ok && t.TypeParams().Len() > t.TypeArgs().Len() {
		return nil, fmt.Errorf("%s.%s is generic, so give its type arguments", importPath, name)
	}
	return found.Type, nil
}

// A generic is a named type or an alias.
type generic interface {
	TypeParams() *types.TypeParamList
	TypeArgs() *types.TypeList
}

// Position returns the file and line of a declaration, ignoring //line comments.
func (m *Module) Position(object types.Object) string {
	position := m.files.PositionFor(object.Pos(), false)
	return strings.ToValidUTF8(fmt.Sprintf("%s:%d", position.Filename, position.Line), "\uFFFD")
}

// A File is one that the build reads. Its name is as in a position, so two may have the same one.
type File struct {
	Name       string
	SHA256     [sha256.Size]byte
	isStandard bool
}

// FileOf returns the file that has a declaration, or nil for what's built into Go.
func (m *Module) FileOf(object types.Object) *File { return m.sources[m.files.File(object.Pos())] }

// Import implements types.Importer.
func (m *Module) Import(importPath string) (*types.Package, error) {
	if pkg, isKnown := m.packages[importPath]; isKnown {
		if pkg == nil {
			return nil, fmt.Errorf("%s is in an import cycle", importPath)
		}
		return pkg, nil
	}
	m.packages[importPath] = nil

	source, err := m.locate(importPath)
	if err != nil {
		return nil, err
	}
	files, err := m.parse(source)
	if err != nil {
		return nil, err
	}
	config := types.Config{
		Importer:         m,
		IgnoreFuncBodies: true,
		FakeImportC:      true,
		Sizes:            types.SizesFor("gc", m.context.GOARCH),
	}
	if source.root == m.standard {
		config.Importer = standardImporter{m}
	}
	info := types.Info{Scopes: map[ast.Node]*types.Scope{}}
	pkg, err := config.Check(importPath, m.files, files, &info)
	if err != nil {
		return nil, err
	}
	m.noteDeclarations(pkg, files, info.Scopes)
	m.noteBodies(files, info.Scopes)
	m.packages[importPath] = pkg
	return pkg, nil
}

// The standard library has a vendor folder of its own, whose packages are apart from the module's.
type standardImporter struct{ module *Module }

func (s standardImporter) Import(importPath string) (*types.Package, error) {
	if vendored := "vendor/" + importPath; exists(filepath.Join(s.module.standard, vendored)) {
		return s.module.Import(vendored)
	}
	return s.module.Import(importPath)
}

// A location is a package's folder. Positions show only the part that's below the root.
type location struct{ root, below string }

func (l location) folder() string { return filepath.Join(l.root, l.below) }

func (m *Module) locate(importPath string) (location, error) {
	if !fs.ValidPath(importPath) {
		return location{}, fmt.Errorf("%q isn't an import path", importPath)
	}
	vendored := location{m.folder, "vendor/" + importPath}
	choices := []location{{m.standard, importPath}, vendored}
	if below, ok := strings.CutPrefix(importPath+"/", m.path+"/"); ok && !m.isInNestedModule(below) {
		choices = slices.Insert(choices, 1, location{m.folder, below})
	}
	found := slices.DeleteFunc(choices, func(l location) bool { return !mayHoldPackage(l.folder()) })
	switch {
	case len(found) == 0:
		return location{}, fmt.Errorf("%s isn't in the module, its vendor folder or GOROOT", importPath)
	case found[0].root == m.standard && m.standardError != nil:
		return location{}, m.standardError
	case len(found) > 1:
		return location{}, fmt.Errorf(
			"%s is in both %s and %s", importPath, found[0].folder(), found[1].folder())
	case found[0] == vendored && m.vendorError != nil:
		return location{}, m.vendorError
	}
	return found[0], nil
}

// A folder with its own go.mod is another module, and the build may use another version of it.
func (m *Module) isInNestedModule(below string) bool {
	for folder := path.Clean(below); folder != "."; folder = path.Dir(folder) {
		if exists(filepath.Join(m.folder, folder, "go.mod")) {
			return true
		}
	}
	return false
}

// A folder that can't be read counts, so that its error is reported.
func mayHoldPackage(folder string) bool {
	entries, err := os.ReadDir(folder)
	if err != nil {
		return !errors.Is(err, fs.ErrNotExist) && !errors.Is(err, syscall.ENOTDIR)
	}
	return slices.ContainsFunc(entries, func(e fs.DirEntry) bool { return path.Ext(e.Name()) == ".go" })
}

func exists(name string) bool {
	_, err := os.Stat(name)
	return !errors.Is(err, fs.ErrNotExist)
}

// chooseFiles returns the names of the Go files that the build reads for a package.
func (m *Module) chooseFiles(source location) ([]string, error) {
	context := m.context
	if source.root == m.standard { // It has the same API without C.
		context.CgoEnabled = false
		context.BuildTags = slices.DeleteFunc(
			slices.Clone(context.BuildTags), func(tag string) bool { return tag == "cgo" })
	}
	listing, err := context.ImportDir(source.folder(), 0)
	names := slices.Concat(listing.GoFiles, listing.CgoFiles)
	m.importsC = m.importsC || len(listing.CgoFiles) > 0
	if m.isCgoKnown || source.root == m.standard || !slices.Contains(listing.AllTags, "cgo") {
		return names, err
	}

	// A listing has its files even if it comes with an error, such as that there are none.
	context.CgoEnabled = false
	without, errWithout := context.ImportDir(source.folder(), 0)
	for _, name := range slices.Concat(names, without.GoFiles) {
		if slices.Contains(names, name) != slices.Contains(without.GoFiles, name) {
			return nil, fmt.Errorf(
				"cgo decides whether %s is built, so set CGO_ENABLED to 0 or 1, as in the feed's build",
				path.Join(source.below, name))
		}
	}
	return names, cmp.Or(err, errWithout)
}

func (m *Module) parse(source location) ([]*ast.File, error) {
	names, err := m.chooseFiles(source)
	if err != nil {
		return nil, err
	}
	var files []*ast.File
	for _, name := range names {
		text, err := os.ReadFile(filepath.Join(source.folder(), name))
		if err != nil {
			return nil, err
		}
		shown := path.Join(source.below, name)
		file, err := parser.ParseFile(m.files, shown, text, parser.SkipObjectResolution)
		if err != nil {
			return nil, err
		}
		m.sources[m.files.File(file.Package)] = &File{
			Name:       strings.ToValidUTF8(shown, "\uFFFD"),
			SHA256:     sha256.Sum256(text),
			isStandard: source.root == m.standard,
		}
		files = append(files, file)
	}
	return files, nil
}

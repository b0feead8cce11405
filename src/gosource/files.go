package gosource

import (
	"crypto/sha256"
	"fmt"
	"go/ast"
	"go/build"
	"go/parser"
	"go/types"
	"os"
	"path"
	"path/filepath"
	"slices"
	"strings"
)

// A File is one that the build reads. Its name is as in a position, so two may have the same one.
type File struct {
	Name       string
	SHA256     [sha256.Size]byte
	isStandard bool
}

// FileOf returns the file that has a declaration, or nil for what's built into Go.
func (m *Module) FileOf(object types.Object) *File { return m.sources[m.files.File(object.Pos())] }

// Position returns the file and line of a declaration, ignoring //line comments.
func (m *Module) Position(object types.Object) string {
	position := m.files.PositionFor(object.Pos(), false)
	return strings.ToValidUTF8(fmt.Sprintf("%s:%d", position.Filename, position.Line), "\uFFFD")
}

// chooseFiles lists the files that the build reads for a package.
func (m *Module) chooseFiles(source location) (*build.Package, error) {
	switch {
	case source.isStandard: // It has the same API without C.
		return listWithoutC(m.context, source)
	case !m.isCgoKnown:
		return listIfSameWithoutCgo(m.context, source)
	}
	return m.context.ImportDir(source.folder(), 0)
}

func goFilesOf(listing *build.Package) []string {
	return slices.Concat(listing.GoFiles, listing.CgoFiles)
}

// parse also notes each file's hash, so that a stamp is of the very bytes that were audited.
func (m *Module) parse(source location, names []string) ([]*ast.File, error) {
	var files []*ast.File
	for _, name := range names {
		text, err := os.ReadFile(filepath.Join(source.folder(), name))
		if err != nil {
			return nil, err
		}
		shown := path.Join(source.below, name)
		file, err := parser.ParseFile(m.files, shown, text, parser.SkipObjectResolution)
		if err != nil {
			return nil, err
		}
		m.sources[m.files.File(file.Package)] = &File{
			Name:       strings.ToValidUTF8(shown, "\uFFFD"),
			SHA256:     sha256.Sum256(text),
			isStandard: source.isStandard,
		}
		files = append(files, file)
	}
	return files, nil
}

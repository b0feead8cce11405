package gosource

import (
	"errors"
	"fmt"
	"io/fs"
	"os"
	"path"
	"path/filepath"
	"slices"
	"strings"
	"syscall"
)

// A location is a package's folder. Positions show only the part that's below the root.
type location struct {
	root, below string
	isStandard  bool
}

func (m *Module) locationOf(root, below string) location {
	return location{root, below, root == m.standard.folder}
}

func (l location) folder() string { return filepath.Join(l.root, l.below) }

// locate finds the one folder that an import path names.
func (m *Module) locate(importPath string) (location, error) {
	if !fs.ValidPath(importPath) {
		return location{}, fmt.Errorf("%q isn't an import path", importPath)
	}
	vendored := m.locationOf(m.folder, "vendor/"+importPath)
	choices := []location{m.locationOf(m.standard.folder, importPath), vendored}
	if below, ok := strings.CutPrefix(importPath+"/", m.path+"/"); ok && !m.isInNestedModule(below) {
		choices = slices.Insert(choices, 1, m.locationOf(m.folder, below))
	}
	found := slices.DeleteFunc(choices, func(l location) bool { return !mayHoldPackage(l.folder()) })
	switch {
	case len(found) == 0:
		return location{}, fmt.Errorf("%s isn't in the module, its vendor folder or GOROOT", importPath)
	case found[0].isStandard && m.standard.err != nil:
		return location{}, m.standard.err
	case len(found) > 1:
		return location{}, fmt.Errorf(
			"%s is in both %s and %s", importPath, found[0].folder(), found[1].folder())
	case found[0] == vendored && m.vendorError != nil:
		return location{}, m.vendorError
	}
	return found[0], nil
}

// A folder with its own go.mod is another module, and the build may use another version of it.
func (m *Module) isInNestedModule(below string) bool {
	for folder := path.Clean(below); folder != "."; folder = path.Dir(folder) {
		if exists(filepath.Join(m.folder, folder, "go.mod")) {
			return true
		}
	}
	return false
}

// A folder that can't be read counts, so that its error is reported.
func mayHoldPackage(folder string) bool {
	entries, err := os.ReadDir(folder)
	if err != nil {
		return !errors.Is(err, fs.ErrNotExist) && !errors.Is(err, syscall.ENOTDIR)
	}
	return slices.ContainsFunc(entries, func(e fs.DirEntry) bool { return path.Ext(e.Name()) == ".go" })
}

func exists(name string) bool {
	_, err := os.Stat(name)
	return !errors.Is(err, fs.ErrNotExist)
}

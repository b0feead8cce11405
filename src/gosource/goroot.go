package gosource

import (
	"errors"
	"fmt"
	"go/types"
	"io/fs"
	"os"
	"path/filepath"
)

// A standardLibrary is GOROOT's src folder.
type standardLibrary struct {
	folder string
	err    error // Why it can't be read. That only matters if a package is needed from it.
}

// findStandardLibrary refuses a --goroot-src that lets the sandbox read some other folder.
func findStandardLibrary(given Build) (standardLibrary, error) {
	folder := filepath.Join(given.GoRoot, "src")
	if named := given.GoRootSrc; named != nil {
		if !isSameFolder(*named, given.GoRoot) && !isSameFolder(*named, folder) {
			return standardLibrary{}, fmt.Errorf("--goroot-src has to be %s, or where that leads", folder)
		}
	}
	return standardLibrary{folder, checkLink(folder)}, nil
}

func isSameFolder(a, b string) bool {
	first, _ := os.Stat(a)
	second, _ := os.Stat(b)
	return a == b || os.SameFile(first, second)
}

// checkLink fails if the standard library is behind a link that the sandbox won't follow.
func checkLink(standard string) error {
	_, notLink := os.Readlink(standard)
	if _, err := os.ReadDir(standard); notLink == nil && errors.Is(err, fs.ErrPermission) {
		return fmt.Errorf("GOROOT's src is a link, so add --goroot-src %q", standard)
	}
	return nil
}

// The standard library has a vendor folder of its own, whose packages are apart from the module's.
type standardImporter struct{ module *Module }

func (s standardImporter) Import(importPath string) (*types.Package, error) {
	vendored := "vendor/" + importPath
	if exists(filepath.Join(s.module.standard.folder, vendored)) {
		return s.module.Import(vendored)
	}
	return s.module.Import(importPath)
}

package gosource

import (
	"cmp"
	"errors"
	"fmt"
	"io/fs"
	"os"
	"path/filepath"
	"strings"
)

// checkVendor fails if the build may use other source than what's in the module's vendor folder.
func checkVendor(folder string, mod goMod, flags map[string]string) error {
	absolute, err := filepath.Abs(folder)
	if err != nil {
		return err
	}
	if isInWorkspace(absolute) {
		return errors.New("go.work can't be followed; set GOWORK=off if the feed is built without it")
	}
	listing, err := fs.ReadFile(os.DirFS(folder), "vendor/modules.txt")
	if err != nil {
		return fmt.Errorf("%w, so run go mod vendor", err)
	}
	mode := cmp.Or(flags["mod"], "vendor")
	for _, words := range vendoredModules(string(listing)) {
		path := words[0]
		version := cmp.Or(mod.versions[path], words[1]) // An old go.mod omits indirect modules.
		wanted, replacement := path+" "+version, mod.replacementOf(path, version)
		if replacement != "" {
			wanted += " => " + replacement
		}
		if found := strings.Join(words, " "); found != wanted {
			return fmt.Errorf("vendor has %s, but go.mod asks for %s, so run go mod vendor", found, wanted)
		}
		if mode != "vendor" && (strings.HasPrefix(replacement, ".") || filepath.IsAbs(replacement)) {
			return fmt.Errorf("GOFLAGS has -mod=%s, so the build reads %s and not vendor", mode, replacement)
		}
	}
	return nil
}

// vendoredModules returns the words "path version" or "path version => replacement" for each module
// that has packages below its line in modules.txt. Unused replacements have such lines too.
func vendoredModules(listing string) [][]string {
	var modules [][]string
	var heading []string
	for line := range strings.Lines(listing) {
		switch words := strings.Fields(line); {
		case len(words) >= 3 && words[0] == "#":
			heading = words[1:]
		case len(words) == 1 && heading != nil:
			modules, heading = append(modules, heading), nil
		}
	}
	return modules
}

// The sandbox can't read a go.work that's above the module, but it can see that one is there.
func isInWorkspace(folder string) bool {
	if setting := os.Getenv("GOWORK"); setting != "" && setting != "auto" {
		return setting != "off"
	}
	for ; !exists(filepath.Join(folder, "go.work")); folder = filepath.Dir(folder) {
		if folder == filepath.Dir(folder) {
			return false
		}
	}
	return true
}

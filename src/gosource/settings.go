package gosource

import (
	"errors"
	"fmt"
	"go/build"
	"os"
	"path/filepath"
	"slices"
	"strings"
)

// The GOARCH values that each GOOS has, from `go tool dist list`. No public package lists them.
var platforms = map[string]string{
	"aix":       "ppc64",
	"android":   "386 amd64 arm arm64",
	"darwin":    "amd64 arm64",
	"dragonfly": "amd64",
	"freebsd":   "386 amd64 arm arm64 riscv64",
	"illumos":   "amd64",
	"ios":       "amd64 arm64",
	"js":        "wasm",
	"linux":     "386 amd64 arm arm64 loong64 mips mips64 mips64le mipsle ppc64 ppc64le riscv64 s390x",
	"netbsd":    "386 amd64 arm arm64",
	"openbsd":   "386 amd64 arm arm64 ppc64 riscv64",
	"plan9":     "386 amd64 arm",
	"solaris":   "amd64",
	"wasip1":    "wasm",
	"windows":   "386 amd64 arm arm64",
}

// A Build has the settings that don't come from this process's environment.
type Build struct {
	GoRoot    string
	GoRootSrc *string  // What --goroot-src names, or nil. The sandbox may read it.
	TagLists  []string // Each is written as for `go build -tags`.
	HasCgo    *bool    // It's nil if the go command would decide, by looking for a C compiler.
}

// buildContext chooses files as the go command in GoRoot would. go/build reads the other variables
// that package.stet lists by itself, but it accepts any platform, and knows nothing of GOFLAGS.
func buildContext(given Build, flags map[string]string) (build.Context, error) {
	context := build.Default
	if !slices.Contains(strings.Fields(platforms[context.GOOS]), context.GOARCH) {
		return context, fmt.Errorf(
			"Go can't build for %s/%s, so check GOOS and GOARCH", context.GOOS, context.GOARCH)
	}
	for _, name := range []string{"overlay", "modfile"} {
		if flags[name] != "" {
			return context, fmt.Errorf("GOFLAGS has -%s, whose files can't be audited", name)
		}
	}
	if slices.Contains(strings.Split(os.Getenv("GOEXPERIMENT"), ","), "jsonv2") {
		return context, errors.New("GOEXPERIMENT has jsonv2, whose encoder can write other keys")
	}
	if given.HasCgo != nil {
		context.CgoEnabled = *given.HasCgo
	}

	var err error
	if context.BuildTags, err = buildTags(given.TagLists, flags); err != nil {
		return context, err
	}
	context.ReleaseTags, err = releaseTags(given.GoRoot)
	return context, err
}

// releaseTags returns go1.1, go1.2 and so on, up to the version in goRoot.
func releaseTags(goRoot string) ([]string, error) {
	var latest int
	version, err := os.ReadFile(filepath.Join(goRoot, "VERSION"))
	if err == nil {
		_, err = fmt.Sscanf(string(version), "go1.%3d", &latest)
	}
	if err != nil {
		return nil, fmt.Errorf("can't tell the version of Go in %s: %w", goRoot, err)
	}
	var tags []string
	for minor := 1; minor <= latest; minor++ {
		tags = append(tags, fmt.Sprintf("go1.%d", minor))
	}
	return tags, nil
}

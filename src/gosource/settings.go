package gosource

import (
	"errors"
	"fmt"
	"go/build"
	"os"
	"path/filepath"
	"regexp"
	"slices"
	"strconv"
	"strings"
)

// The GOARCH values that each GOOS has, from `go tool dist list`. No public package lists them.
var platforms = map[string]string{
	"aix":       "ppc64",
	"android":   "386 amd64 arm arm64",
	"darwin":    "amd64 arm64",
	"dragonfly": "amd64",
	"freebsd":   "386 amd64 arm arm64 riscv64",
	"illumos":   "amd64",
	"ios":       "amd64 arm64",
	"js":        "wasm",
	"linux":     "386 amd64 arm arm64 loong64 mips mips64 mips64le mipsle ppc64 ppc64le riscv64 s390x",
	"netbsd":    "386 amd64 arm arm64",
	"openbsd":   "386 amd64 arm arm64 ppc64 riscv64",
	"plan9":     "386 amd64 arm",
	"solaris":   "amd64",
	"wasip1":    "wasm",
	"windows":   "386 amd64 arm arm64",
}

// A Build has the settings that don't come from this process's environment.
type Build struct {
	GoRoot   string
	TagLists []string // Each is written as for `go build -tags`.
	HasCgo   *bool    // It's nil if the go command would decide, by looking for a C compiler.
}

// buildContext chooses files as the go command in GoRoot would. go/build reads the other variables
// that package.stet lists by itself, but it accepts any platform, and knows nothing of GOFLAGS.
func buildContext(given Build) (build.Context, error) {
	context, flags := build.Default, goFlags()
	if !slices.Contains(strings.Fields(platforms[context.GOOS]), context.GOARCH) {
		return context, fmt.Errorf(
			"Go can't build for %s/%s, so check GOOS and GOARCH", context.GOOS, context.GOARCH)
	}
	for _, name := range []string{"overlay", "modfile"} {
		if flags[name] != "" {
			return context, fmt.Errorf("GOFLAGS has -%s, whose files can't be audited", name)
		}
	}
	if slices.Contains(strings.Split(os.Getenv("GOEXPERIMENT"), ","), "jsonv2") {
		return context, errors.New("GOEXPERIMENT has jsonv2, whose encoder can write other keys")
	}
	context.BuildTags = buildTags(given.TagLists, flags)
	context.CgoEnabled = given.HasCgo == nil || *given.HasCgo

	var err error
	context.ReleaseTags, err = releaseTags(given.GoRoot)
	return context, err
}

var quotedOrPlain = regexp.MustCompile(`'[^']*'|"[^"]*"|\S+`)

// goFlags returns the last value that GOFLAGS gives each flag.
func goFlags() map[string]string {
	flags := map[string]string{}
	for _, flag := range quotedOrPlain.FindAllString(os.Getenv("GOFLAGS"), -1) {
		name, value, hasValue := strings.Cut(strings.Trim(flag, `'"`), "=")
		if !hasValue {
			value = "true"
		}
		flags[strings.TrimLeft(name, "-")] = value
	}
	return flags
}

// As in the go command, tags on the command line take the place of those in GOFLAGS.
func buildTags(tagLists []string, flags map[string]string) []string {
	written := flags["tags"]
	if len(tagLists) > 0 {
		written = strings.Join(tagLists, ",")
	}
	tags := strings.FieldsFunc(written, func(c rune) bool {
		return c <= ' ' || strings.ContainsRune(`,'"`, c)
	})
	for _, sanitizer := range []string{"race", "msan", "asan"} {
		if isOn, _ := strconv.ParseBool(flags[sanitizer]); isOn {
			tags = append(tags, sanitizer)
		}
	}
	return tags
}

// releaseTags returns go1.1, go1.2 and so on, up to the version in goRoot.
func releaseTags(goRoot string) ([]string, error) {
	var latest int
	version, err := os.ReadFile(filepath.Join(goRoot, "VERSION"))
	if err == nil {
		_, err = fmt.Sscanf(string(version), "go1.%3d", &latest)
	}
	if err != nil {
		return nil, fmt.Errorf("can't tell the version of Go in %s: %w", goRoot, err)
	}
	var tags []string
	for minor := 1; minor <= latest; minor++ {
		tags = append(tags, fmt.Sprintf("go1.%d", minor))
	}
	return tags, nil
}

package gosource

import (
	"errors"
	"io/fs"
	"os"
	"regexp"
	"strings"
)

// A goMod has what a go.mod says about where packages come from.
type goMod struct {
	path         string
	versions     map[string]string // By a required module's path.
	replacements map[string]string // By a module's path, or by its path and version.
}

var goModWord = regexp.MustCompile(`"[^"]*"|[()]|[^\s()]+`)

func readGoMod(folder string) (goMod, error) {
	mod := goMod{versions: map[string]string{}, replacements: map[string]string{}}
	text, err := fs.ReadFile(os.DirFS(folder), "go.mod")
	if err != nil {
		return mod, err
	}
	block := "" // The verb before the parenthesis that's open.
	for line := range strings.Lines(string(text)) {
		line, _, _ = strings.Cut(line, "//")
		switch words := goModWord.FindAllString(line, -1); {
		case len(words) == 0:
		case words[len(words)-1] == "(":
			block = words[0]
		case words[len(words)-1] == ")":
			block = ""
		case block != "":
			mod.add(block, words)
		default:
			mod.add(words[0], words[1:])
		}
	}
	if mod.path == "" {
		return mod, errors.New("go.mod has no module line")
	}
	return mod, nil
}

func (mod *goMod) add(verb string, words []string) {
	arguments := strings.ReplaceAll(strings.Join(words, " "), `"`, "")
	switch verb {
	case "module":
		mod.path = arguments
	case "require":
		path, version, _ := strings.Cut(arguments, " ")
		mod.versions[path] = version
	case "replace":
		original, replacement, _ := strings.Cut(arguments, " => ")
		mod.replacements[original] = replacement
	}
}

// replacementOf returns a folder, a module's path and version, or "" if there's no replacement.
func (mod goMod) replacementOf(path, version string) string {
	if replacement, ok := mod.replacements[path+" "+version]; ok {
		return replacement
	}
	return mod.replacements[path]
}

package gosource

import (
	"errors"
	"fmt"
	"os"
	"regexp"
	"slices"
	"strconv"
	"strings"
)

// These flags each add a tag of the same name.
var sanitizers = []string{"race", "msan", "asan"}

var flagSyntax = regexp.MustCompile(`^--?\w[\w.-]*(=|$)`)

// goFlags returns the last value that GOFLAGS gives each flag.
func goFlags() (map[string]string, error) {
	words, err := splitWords(os.Getenv("GOFLAGS"))
	if err != nil {
		return nil, fmt.Errorf("Go can't split GOFLAGS: %w", err)
	}
	flags := map[string]string{}
	for _, word := range words {
		name, value, err := parseFlag(word)
		if err != nil {
			return nil, fmt.Errorf("Go refuses %q in GOFLAGS: %w", word, err)
		}
		flags[name] = value
	}
	return flags, nil
}

// parseFlag checks a value that chooses files, as Go does even if a later one takes its place.
func parseFlag(word string) (name, value string, err error) {
	name, value, hasValue := strings.Cut(strings.TrimLeft(word, "-"), "=")
	if !hasValue {
		value = "true"
	}
	switch {
	case !flagSyntax.MatchString(word):
		err = errors.New("it isn't a flag")
	case name == "tags" && !hasValue:
		err = errors.New("it needs an = and a value")
	case name == "tags":
		_, err = splitTags(value)
	case slices.Contains(sanitizers, name):
		if _, err = strconv.ParseBool(value); err != nil {
			err = errors.New("its value isn't true or false")
		}
	}
	return name, value, err
}

// As in the go command, tags on the command line take the place of those in GOFLAGS.
func buildTags(tagLists []string, flags map[string]string) ([]string, error) {
	source := "--tags"
	if len(tagLists) == 0 {
		source, tagLists = "the tags in GOFLAGS", []string{flags["tags"]}
	}
	var tags []string
	for _, written := range tagLists {
		more, err := splitTags(written)
		if slices.ContainsFunc(more, func(tag string) bool { return strings.Contains(tag, ",") }) {
			err = errors.New("a list with a space or a single quote can't have a comma")
		}
		if err != nil {
			return nil, fmt.Errorf("Go can't split %s %q: %w", source, written, err)
		}
		tags = append(tags, more...)
	}
	for _, sanitizer := range sanitizers {
		if isOn, _ := strconv.ParseBool(flags[sanitizer]); isOn {
			tags = append(tags, sanitizer)
		}
	}
	return tags, nil
}

// splitTags splits a list as `go build -tags` does. Between commas, nothing is trimmed or unquoted.
func splitTags(written string) ([]string, error) {
	if strings.ContainsAny(written, " '") {
		return splitWords(written)
	}
	return strings.FieldsFunc(written, func(c rune) bool { return c == ',' }), nil
}

// splitWords splits as the go command does, where a quote counts only at the start of a word.
func splitWords(text string) ([]string, error) {
	const spaces = " \t\n\r"
	var words []string
	for text = strings.TrimLeft(text, spaces); text != ""; text = strings.TrimLeft(text, spaces) {
		word, rest := text, ""
		if quote := text[:1]; quote == "'" || quote == `"` {
			var isClosed bool
			if word, rest, isClosed = strings.Cut(text[1:], quote); !isClosed {
				return nil, fmt.Errorf("a %s isn't closed", quote)
			}
		} else if end := strings.IndexAny(text, spaces); end >= 0 {
			word, rest = text[:end], text[end:]
		}
		words, text = append(words, word), rest
	}
	return words, nil
}

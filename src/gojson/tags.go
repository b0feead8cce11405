package gojson

import (
	"reflect"
	"strings"
	"unicode"
)

// ReadTag returns the name that a field's tags give it, or "" if they give none. It's done in Go
// because a valid name depends on Go's version of Unicode.
func ReadTag(tags string) (name string, isSkipped bool) {
	tag := reflect.StructTag(tags).Get("json")
	if tag == "-" {
		return "", true
	}
	name, _, _ = strings.Cut(tag, ",")
	if strings.ContainsFunc(name, spoilsName) {
		return "", false
	}
	return name, false
}

// spoilsName says whether encoding/json ignores a tag's name that has c in it.
func spoilsName(c rune) bool {
	if ' ' <= c && c <= '~' {
		return strings.ContainsRune("\\\"'`", c)
	}
	return !unicode.IsLetter(c) && !unicode.IsDigit(c)
}

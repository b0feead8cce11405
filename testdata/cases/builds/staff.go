//go:build staff

package builds

type T struct{ Public, Note int }

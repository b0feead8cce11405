//go:build cgo

package platforms

type linking struct{ WithCgo int }

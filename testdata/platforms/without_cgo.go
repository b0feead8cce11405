//go:build !cgo

package platforms

type linking struct{ WithoutCgo int }

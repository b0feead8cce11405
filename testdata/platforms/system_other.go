//go:build !linux && !windows

package platforms

type system struct{}

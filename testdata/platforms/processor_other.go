//go:build !amd64 && !arm64

package platforms

type processor struct{}

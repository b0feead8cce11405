//go:build staff || amd64.v3 || goexperiment.arenas || !go1.24

package platforms

type audience struct{ Note int }

//go:build !leak

package pins

type Permit struct {
	Record
}

type Kid struct {
	Age  int
	Next *Kid
}

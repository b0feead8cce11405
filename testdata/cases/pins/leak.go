//go:build leak

package pins

// These have the same keys as those in safe.go, but publish more.

type Permit struct {
	Record
	StaffNote string `json:"note"`
}

type Kid struct {
	Age  int
	Next *Rec
}

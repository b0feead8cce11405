// Package stamps has a type for each way that a declaration can name another.
package stamps

import (
	"cases/stamps/box"
	"time"
	"unsafe"
)

type Unexported struct{ leaf Leaf }
type Skipped struct {
	Leaf Leaf `json:"-"`
}
type Embedding struct{ *Leaf }
type Redefined Leaf
type Keyed map[Leaf]int
type Callback func(int) chan []Leaf
type WithInterface struct{ Any interface{ Get() Leaf } }
type Measured [unsafe.Sizeof(Leaf{})]byte
type Constrained[T Leaf | int] struct{}

type Lookalike[Label any] struct {
	Leaf  Label
	Word  func(Leaf int)
	Sized [size]error
	Any   any
	Raw   unsafe.Pointer
	Next  *Lookalike[Label]
}

type Deep struct{ Label Label }
type Dated struct{ When time.Time }

type Boxes struct {
	Plain     box.Box[Leaf]
	Nested    box.Box[*box.Box[[1]Leaf]]
	Map       box.Box[map[Leaf]int]
	Struct    box.Box[struct{ leaves chan Leaf }]
	Parameter box.Box[func(...Leaf)]
	Result    box.Box[interface{ Get() Leaf }]
	Embedded  box.Box[interface{ Getter }]
	Aliased   box.Box[Many[Word]]
	Unnamed   []box.Box[Leaf]
}

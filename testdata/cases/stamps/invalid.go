package stamps

import (
	"C"
	"cases/stamps/box"
)

type Forgotten = box.Box[[]Pair[C.int, Leaf]]

type InvalidParts struct {
	Slice     Forgotten
	Length    box.Box[chan [C.N]Leaf]
	Key       box.Box[map[C.int]Leaf]
	Value     box.Box[map[int]*C.int]
	Field     box.Box[struct{ N C.int }]
	Parameter box.Box[func(C.int)]
	Result    box.Box[interface{ Get() C.int }]
	Embedded  box.Box[interface{ C.getter }]
	Nested    box.Box[*box.Box[[2]C.int]]
	Aliased   box.Box[Many[[]C.int]]
	Hidden    box.Box[[3]Count]
}

type Count = C.int

type ValidParts struct {
	Tagged box.Box[struct {
		N int "invalid type"
	}]
	Named box.Box[[]FromC]
	Union box.Box[interface {
		int | any
		Put()
	}]
}

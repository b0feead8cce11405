package stamps

import "C"

type Pair[A, B any] struct{}

type BesideC struct{ pair Pair[C.int, Leaf] }
type PastC [C.N]Leaf
type FromC C.int

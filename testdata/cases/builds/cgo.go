package builds

// #include <time.h>
import "C"

type WithC struct{ When C.struct_tm }

type moment C.struct_tm
type Moment C.struct_tm

type EmbedsC struct {
	moment
	*Moment
	Title string
}

type NamesC struct {
	moment `json:"when"`
	Moment `json:"-"`
}

type KeyedByC map[C.int]T

type Sealed[T any] struct{ Value T }

func (Sealed[T]) MarshalJSON() ([]byte, error) { return nil, nil }

type PromotedPastC struct {
	Sealed[C.int] `json:"-"`
	Title         string
}

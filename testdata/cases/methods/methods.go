package methods

import "time"

type ByValue struct{ Secret int }

func (ByValue) MarshalJSON() ([]byte, error) { return nil, nil }

type ByPointer struct{ Secret int }

func (*ByPointer) MarshalJSON() ([]byte, error) { return nil, nil }

type AsText struct{ Secret int }

func (AsText) MarshalText() ([]byte, error) { return nil, nil }

type Misdeclared struct{ Secret int }

func (Misdeclared) MarshalJSON() []byte { return nil }

type OnlyV2 struct{ Secret int }

func (OnlyV2) AppendText([]byte) ([]byte, error) { return nil, nil }

type Redefined ByValue

type Promoted struct {
	time.Time
	Title string
}

type Ambiguous struct {
	ByValue
	time.Time
}

type Holder struct{ Lifted ByPointer }

type Addresses struct {
	Value   ByPointer
	Pointer *ByPointer
	Slice   []ByPointer
	Array   [1]ByPointer
	Map     *map[string]ByPointer
	*Holder
}

type Tree struct {
	Owner    ByPointer
	Branches map[string]Tree
}

type Trees []Tree

type Octet byte

func (*Octet) MarshalText() ([]byte, error) { return nil, nil }

type Parts struct {
	Keys        map[AsText]int
	PointerKeys map[*AsText]int
	Bytes       []Octet
	Skipped     ByValue `json:"-"`
	private     ByValue
}

type Opaque struct {
	Anything map[string]any
	Channel  chan int
	BadKeys  map[float64]int
}

type Fallback struct {
	ByPointer
	AsText
}

package methods

import "time"

type ByValue struct{ Secret int }

func (ByValue) MarshalJSON() ([]byte, error) { return nil, nil }

type ByPointer struct{ Secret int }

func (*ByPointer) MarshalJSON() ([]byte, error) { return nil, nil }

type AsText struct{ Secret int }

func (AsText) MarshalText() ([]byte, error) { return nil, nil }

type Misdeclared struct{ Secret int }

func (Misdeclared) MarshalJSON() []byte { return nil }

type OnlyV2 struct{ Secret int }

func (OnlyV2) AppendText([]byte) ([]byte, error) { return nil, nil }

type Redefined ByValue

type Promoted struct {
	time.Time
	Title string
}

type Ambiguous struct {
	ByValue
	time.Time
}

type Holder struct{ Lifted ByPointer }

type Addresses struct {
	Value   ByPointer
	Pointer *ByPointer
	Slice   []ByPointer
	Array   [1]ByPointer
	Map     *map[string]ByPointer
	*Holder
}

type Tree struct {
	Owner    ByPointer
	Branches map[string]Tree
}

type Trees []Tree

type Octet byte

func (*Octet) MarshalText() ([]byte, error) { return nil, nil }

type Parts struct {
	Keys        map[AsText]int
	PointerKeys map[*AsText]int
	Bytes       []Octet
	Skipped     ByValue `json:"-"`
	private     ByValue
}

type Opaque struct {
	Anything map[string]any
	Channel  chan int
	BadKeys  map[float64]int
}

type Fallback struct {
	ByPointer
	AsText
}

type Streamed struct{ Secret int }

// The parameter stands in for a *jsontext.Encoder.
func (Streamed) MarshalJSONTo(encoder any) error { return nil }

type StreamedByPointer struct{ Secret int }

func (*StreamedByPointer) MarshalJSONTo(encoder any) error { return nil }

// These have the signature of MarshalJSON, but encoding/json doesn't know their names.
type Lookalikes struct{ Secret int }

func (Lookalikes) MarshalJSONTo() ([]byte, error) { return nil, nil }
func (Lookalikes) AppendText() ([]byte, error)    { return nil, nil }

// Each of these is one mistake away from a method that encoding/json would call.
type WithParameter struct{ Secret int }
type WrongBytes struct{ Secret int }
type WrongError struct{ Secret int }

func (WithParameter) MarshalJSON(indent bool) ([]byte, error) { return nil, nil }
func (WrongBytes) MarshalJSON() (string, error)               { return "", nil }
func (WrongError) MarshalJSON() ([]byte, bool)                { return nil, false }

type marshaler interface{ MarshalJSON() ([]byte, error) }

type FromInterface struct {
	marshaler
	Secret int
}

type FromSkipped struct {
	ByValue `json:"-"`
	Title   string
}

type Unusual struct {
	Complex  complex128
	Function func()
	Method   marshaler
}

// encoding/json refuses a map like these, unless it calls the method.
type Set map[Holder]bool
type PointerSet map[Holder]bool

func (Set) MarshalJSON() ([]byte, error)         { return nil, nil }
func (*PointerSet) MarshalJSON() ([]byte, error) { return nil, nil }

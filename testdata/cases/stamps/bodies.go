package stamps

import . "time"

type Shadowed struct{}

// The local name Leaf may or may not be the type, but neither Word nor the standard Time is covered.
func (Shadowed) MarshalJSON() ([]byte, error) {
	Leaf := struct{ Word Time }{}
	return Leaf.Word.MarshalJSON()
}

// Its parameter doesn't hide the type Leaf from a method that gives the parameter another name.
type Renamed[Leaf any] struct{}

func (Renamed[T]) MarshalText() ([]byte, error) {
	var _ Leaf
	return nil, nil
}

type InAssembly struct{}

func (InAssembly) MarshalJSON() ([]byte, error)

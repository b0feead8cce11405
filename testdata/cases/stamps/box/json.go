package box

func (Box[T]) MarshalJSON() ([]byte, error) { return nil, nil }

package stamps

func (FromC) MarshalJSON() ([]byte, error) { return nil, nil }

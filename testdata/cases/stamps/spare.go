package stamps

// Nothing here is a type or an encoding method, so no stamp covers it.
const size = 2

func (Leaf) String() string { return "" }

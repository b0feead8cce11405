package stamps

// encoding/json would never call this, but it counts.
func (*Label) AppendText() {}

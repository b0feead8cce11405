package stamps

type Leaf struct{}

type Getter interface{ Get() }

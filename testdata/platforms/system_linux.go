package platforms

type system struct{ Linux int }

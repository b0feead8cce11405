package platforms

type system struct{ Windows int }

package nested

type T struct{ Vendored int }

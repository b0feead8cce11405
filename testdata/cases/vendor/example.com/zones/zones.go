package zones

type Zone struct{ Vendored int }

package undefined

type T struct{ Missing }

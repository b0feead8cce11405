package box

type Box[T any] struct{ value T }

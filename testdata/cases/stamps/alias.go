package stamps

type Label = Word

type Many[T any] = []T

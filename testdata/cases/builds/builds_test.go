package builds

type OnlyInTests struct{}

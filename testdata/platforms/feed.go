package platforms

type Feed struct {
	system
	processor
	linking
	audience
}

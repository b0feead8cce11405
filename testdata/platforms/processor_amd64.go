package platforms

type processor struct{ AMD64 int }

package platforms

type processor struct{ ARM64 int }

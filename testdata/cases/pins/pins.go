package pins

type Record struct {
	ID   int    `json:"id"`
	Note string `json:"note"`
}

type Rec struct {
	Salary int
	Kid    Kid
}

type Pair[A, B any] struct {
	Left   A            `json:"a = b"`
	Labels map[string]B `json:"labels"`
	Parent *Pair[A, B]  `json:"parent"`
	Steps  []Step       `json:"steps"`
}

type Step struct {
	Next *Step `json:"next"`
}

type Person struct {
	Name string `json:"name"`
}

type Visit struct {
	Inspector Person `json:"holder"`
	Extra     any    `json:"extra"`
}

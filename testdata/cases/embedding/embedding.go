package embedding

type audit struct {
	Note   string
	secret string
}

type Record struct {
	*audit
	ID int
}

type Lifted struct {
	Record
	Title string
}

type Code int
type level int

type NotLifted struct {
	Code
	level
	audit  `json:"audit"`
	Record `json:"-"`
	Inner  Record
}

type Shadowed struct {
	Record
	Summary string `json:"Note"`
	ID      int    `json:"-"`
}

type Left struct{ Record }
type Right struct{ *Record }

type Diamond struct {
	Left
	Right
}

type Loop struct {
	*Loop
	ID int
}

type First = struct{ Record }
type Second = struct{ Record }

type Twice struct {
	First
	*Second
}

package nesting

type Address struct {
	Town string `json:"town"`
}

type Containers struct {
	Pointer **Address          `json:"pointer"`
	Grid    [][2]Address       `json:"grid,omitempty"`
	ByName  map[string]Address `json:"by_name"`
	Photo   []byte             `json:"photo"`
}

type Addresses = []Address

type Home struct{ Address Address }
type Work struct{ Address Address }
type Old struct{ Home }

type Person struct {
	Places struct {
		Home
		Work
		Old
	}
}

type Office struct {
	Head *Officer
}

type Officer struct {
	Deputies []Officer
	Office   Office
}

type Folder map[string]Folder

type Thread struct {
	Replies []struct{ *Thread }
}

type Nest []*Nest

type NoAddresses [0]Address

package loading

type Tags struct {
	Plain      int
	Named      int `xml:"other" json:"named,omitempty"`
	OnlyOption int `json:",omitempty"`
	Skipped    int `json:"-"`
	Dash       int `json:"-,omitempty"`
	Apostrophe int `json:"it's"`
	Euro       int `json:"€"`
	Accent     int `json:"año 1"`
	Misspelled int `json: "-"`
}

type Box[T any] struct{ Next *Box[T] }

type Number = int

type Twins struct {
	ByName  Box[int]
	ByAlias Box[Number]
	Other   Box[string]
}

var Variable Tags

type Lookalikes struct {
	Home struct{ Street string }
	Work struct{ Street string }
}

type Redefined Tags

type Sharers struct {
	Tags
	Redefined
	Twins
}

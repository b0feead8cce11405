package shared

type Record struct {
	ID string `json:"id"`
	tracking
}

type tracking struct {
	Note string `json:"note,omitempty"`
}

type Office struct{ Phone string }

type Inspector struct{ Phone string }

package feed

import (
	"time"

	"example.gov/portal/shared"
)

type Permit struct {
	shared.Record
	shared.Office
	shared.Inspector
	Issued time.Time `json:"issued"`
}

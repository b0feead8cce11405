package imports

import (
	"time"

	"cases/nested"
	"example.com/zones"
)

type T struct {
	Standard time.Time
	Vendored zones.Zone
	Nested   nested.T
}

// Package time stands in for the standard library's. The scripts in test/ use the real one.
package time

import "example.com/zones"

type Time struct{ zone zones.Zone }

func (Time) MarshalJSON() ([]byte, error) { return nil, nil }

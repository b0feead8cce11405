package unvendored

import "example.com/absent"

type T struct{ absent.Base }

// Package spellings and the one below it write one type in two ways.
package spellings

import (
	"cases/stamps"
	"cases/stamps/box"
)

type ByAlias struct{ Box box.Box[stamps.Label] }

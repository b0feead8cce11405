package other

import (
	"cases/stamps"
	"cases/stamps/box"
)

type ByName struct{ Box box.Box[stamps.Word] }

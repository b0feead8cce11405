package stamps

import . "cases/stamps/box"

type DotImported struct{ box Box[int] }

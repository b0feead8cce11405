package cycle

import _ "cases/broken/cycle"

type T struct{}

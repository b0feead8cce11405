package builds

// #include <time.h>
import "C"

type WithC struct{ When C.struct_tm }

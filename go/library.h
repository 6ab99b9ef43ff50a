#include <stdlib.h>

#include "lib/ferry.h"

// The header defines this name as a macro too. cgo then reports "inconsistent definitions" if one
// Go file names the type and another only reaches it through a field.
#undef ferry_Text

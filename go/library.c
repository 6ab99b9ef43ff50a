#include "lib/ferry_rt.c"
#include "lib/ferry_try.c"

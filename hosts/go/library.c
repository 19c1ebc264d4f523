#include "lib/milkround_rt.c"
#include "lib/milkround_try.c"

// Compiles the runtime that the library was built with.
#include "lib/nestform_rt.c"
#include "lib/nestform_try.c"

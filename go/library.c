// Compiles the C that comes with the built library.
#include "lib/mailclean_rt.c"
#include "lib/mailclean_try.c"

// Compiles the C that comes with the built library.
#include "lib/clusters_rt.c"
#include "lib/clusters_try.c"

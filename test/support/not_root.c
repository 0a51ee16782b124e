// Preloaded into import.sh's tools when the tests run as root without its powers. mv and rm never
// ask root about a read-only file, and this is how they tell.
#include <unistd.h>

uid_t geteuid(void) { return 1000; }

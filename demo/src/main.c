#include "show.h"
#include "squares.h"

int main(void) {
  for (unsigned n = 0; n < sizeof squares / sizeof *squares; n++) show(n);
}

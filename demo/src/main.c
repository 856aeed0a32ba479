#include "squares.h"

void show(int n);

int main(void) {
  for (unsigned n = 0; n < sizeof squares / sizeof *squares; n++) show(n);
}

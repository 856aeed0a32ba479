#include <stdio.h>
#include "show.h"
#include "squares.h"

void show(int n) { printf("%d squared is %d\n", n, squares[n]); }

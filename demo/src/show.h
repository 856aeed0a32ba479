void show(int n);

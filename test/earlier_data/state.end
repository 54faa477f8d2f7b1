
3058996234 3946 9 2 2139

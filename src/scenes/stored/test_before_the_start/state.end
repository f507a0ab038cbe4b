
3946456732 36667 13 2 4289


4077214091 21136 10 2 4352

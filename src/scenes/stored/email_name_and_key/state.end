
2363685235 23175 13 2 4474

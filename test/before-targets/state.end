
1093585277 2950 10 2 2465

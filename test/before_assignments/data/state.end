
2303600766 6122 10 2 3052

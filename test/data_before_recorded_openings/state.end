
2145655061 13518 31 2 4849

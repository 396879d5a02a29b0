
3551111053 20051 53 2 4904


2911301662 12146 19 2 9345


1573029905 7628 17 2 4738

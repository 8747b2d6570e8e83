U1 none
U2 1 9

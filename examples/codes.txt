N1 9GU
e1 6an
E11 1AA
SW1A 1AA
M1 1AE

# The early shift's forecast
N1 9GU,610
E1 6AN,30
E11 1AA,20
M1 1AE,12

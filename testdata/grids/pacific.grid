# The north pole is dry, and the south pole has a code for no data at 90 W.
rows 3
columns 4
percents 1 0.1 0.01 0.001
0 0 0 0
0 0 0 0
0 0 0 0
0 0 0 0
6 36 110 200
2 12 40 80
4 24 70 130
8 44 120 220
1 4 12 25
1 4 12 99999
1 4 12 25
1 4 12 25
end

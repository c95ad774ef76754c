# The equator has a code for no data at 0, and the south pole's rates fall at 90 E.
rows 3
columns 4
percents 1 0.1 0.01
1 4 12
1 4 12
1 4 12
1 4 12
6 36 110
4 24 70
99999 99999 99999
8 44 120
2 12 40
2 12 40
2 12 40
2 40 12
end

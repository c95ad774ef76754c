# Every cell is different, so that a test notices if the wrong one is read.
rows 3
columns 4
percents 1 0.01

# The north pole, at 180 W, 90 W, 0 and 90 E
0 1
0 2
0 3
0 4

# The equator
10 100
2 20
4 40
6 60

# The south pole
0.5 5
1 6
1.5 7
2 8
end

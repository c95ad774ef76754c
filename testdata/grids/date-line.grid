# The wettest columns are on either side of the date line.
rows 2
columns 4
percents 1 0.1
6 40
1 9
1 9
2 20
6 40
1 9
1 9
2 20
end

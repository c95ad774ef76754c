# The north pole's rates are out of order, and the south pole has a code for no data.
rows 5
columns 1
percents 1 0.01
10 1
1 10
1 10
1 10
1e20 1e20
end

# This is even.grid, with a column for the rate that it gives at 0.5%.
rows 2
columns 1
percents 1 0.5 0.1 0.01
4 10.021 24 70
4 10.021 24 70
end

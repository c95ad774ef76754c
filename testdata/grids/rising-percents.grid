rows 2
columns 1
percents 0.01 1
10 1
10 1
end

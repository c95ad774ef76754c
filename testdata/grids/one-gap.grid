# The north pole has a code for no data at 0.
rows 2
columns 4
percents 0.01
70
70
99999
70
70
70
70
70
end

rows 2
columns 1
percents 1 0.01
1 10
-9999 10
end

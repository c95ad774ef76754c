# On a low path, 14 mm/h fades less than 10 does, which isn't listed.
rows 2
columns 1
percents 1 0.1
4 14
4 14
end

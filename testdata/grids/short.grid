# Its rarest percentage falls between two basis points.
rows 2
columns 1
percents 1 0.1 0.025
4 24 50
4 24 50
end

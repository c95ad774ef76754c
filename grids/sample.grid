# Made-up rates for trying the command: wet in the tropics, most of all in the western
# Pacific, and dry at the poles. Don't plan a real link from them.
rows 7
columns 8
percents 5 1 0.1 0.01 0.001

# Latitude 90, at longitudes -180, -135 ... 135
0.03 0.24 1.36 4.00 7.60
0.03 0.24 1.36 4.00 7.60
0.03 0.24 1.36 4.00 7.60
0.03 0.24 1.36 4.00 7.60
0.03 0.24 1.36 4.00 7.60
0.03 0.24 1.36 4.00 7.60
0.03 0.24 1.36 4.00 7.60
0.03 0.24 1.36 4.00 7.60

# Latitude 60, at longitudes -180, -135 ... 135
0.23 1.69 9.60 28.24 53.66
0.19 1.44 8.16 24.00 45.60
0.16 1.19 6.72 19.76 37.54
0.14 1.08 6.12 18.00 34.20
0.16 1.19 6.72 19.76 37.54
0.19 1.44 8.16 24.00 45.60
0.23 1.69 9.60 28.24 53.66
0.24 1.80 10.20 30.00 57.00

# Latitude 30, at longitudes -180, -135 ... 135
0.49 3.67 20.81 61.19 116.27
0.42 3.12 17.68 52.00 98.80
0.34 2.57 14.55 42.81 81.33
0.31 2.34 13.26 39.00 74.10
0.34 2.57 14.55 42.81 81.33
0.42 3.12 17.68 52.00 98.80
0.49 3.67 20.81 61.19 116.27
0.52 3.90 22.10 65.00 123.50

# Latitude 0, at longitudes -180, -135 ... 135
0.89 6.71 38.01 111.79 212.41
0.76 5.70 32.30 95.00 180.50
0.63 4.69 26.59 78.21 148.59
0.57 4.27 24.23 71.25 135.38
0.63 4.69 26.59 78.21 148.59
0.76 5.70 32.30 95.00 180.50
0.89 6.71 38.01 111.79 212.41
0.95 7.12 40.38 118.75 225.62

# Latitude -30, at longitudes -180, -135 ... 135
0.45 3.39 19.20 56.49 107.32
0.38 2.88 16.32 48.00 91.20
0.32 2.37 13.44 39.51 75.08
0.29 2.16 12.24 36.00 68.40
0.32 2.37 13.44 39.51 75.08
0.38 2.88 16.32 48.00 91.20
0.45 3.39 19.20 56.49 107.32
0.48 3.60 20.40 60.00 114.00

# Latitude -60, at longitudes -180, -135 ... 135
0.15 1.13 6.40 18.83 35.77
0.13 0.96 5.44 16.00 30.40
0.11 0.79 4.48 13.17 25.03
0.10 0.72 4.08 12.00 22.80
0.11 0.79 4.48 13.17 25.03
0.13 0.96 5.44 16.00 30.40
0.15 1.13 6.40 18.83 35.77
0.16 1.20 6.80 20.00 38.00

# Latitude -90, at longitudes -180, -135 ... 135
0.02 0.12 0.68 2.00 3.80
0.02 0.12 0.68 2.00 3.80
0.02 0.12 0.68 2.00 3.80
0.02 0.12 0.68 2.00 3.80
0.02 0.12 0.68 2.00 3.80
0.02 0.12 0.68 2.00 3.80
0.02 0.12 0.68 2.00 3.80
0.02 0.12 0.68 2.00 3.80
end

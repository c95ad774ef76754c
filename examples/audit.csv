name,latitude,longitude,ghz,availability,margin,elevation
Suva,-18.14,178.44,20,99.95%,20,30
Apia,-13.83,-171.76,20,99.95%,30,60
Goonhilly,50.05,-5.18,12,99.99%,8,28

#!/bin/sh
# Gives the built program damaged grid files, and checks that the C module stays in its folder.
set -e
mkdir grids
head='rows 2\ncolumns 1\npercents 1 0.01\n'
cells='1 10\n1 10\n'
mark='\357\273\277'

query() { "$PROGRAM" --grids grids --grid "$1" station 0 0 20 99.99%; }

# refused NAME MESSAGE
refused() {
  status=0
  query "$1" > out 2> err || status=$?
  if [ $status != 1 ] || [ -s out ] || [ "$(cat err)" != "rainfade: $1: $2" ]; then
    echo "expected '$2', but it exited with $status and said:"
    cat out err
    exit 1
  fi
}

# damaged CONTENTS MESSAGE, which is the same after a byte order mark
damaged() {
  for start in '' "$mark"; do
    printf "$start$1" > grids/damaged
    refused damaged "$2"
  done
}

bad_rows='line 1: expected `rows` and a count of 2 or more'
damaged '' "$bad_rows"
damaged 'rows 1\n' "$bad_rows"
damaged 'rows 2.5\n' "$bad_rows"
damaged 'rows 4294967298\n' "$bad_rows"
damaged 'rows 2\ncolumns 0\n' 'line 2: expected `columns` and a count of 1 or more'
damaged 'rows 2\ncolumns 1\npercents\n' 'line 3: expected `percents` and at least one number'
damaged 'rows 2147483647\ncolumns 2147483647\npercents 1\n5\n' 'line 5: there are too few cells'
damaged "${head}1 10\nend\n" 'line 5: there are too few cells'
damaged "${head}${cells}1 10\nend\n" 'line 6: expected `end` after the last cell'
damaged "${head}${cells}end\n1 10\n" 'line 7: there is more after `end`'
damaged "${head}1\n" 'line 4: this cell has too few rates'
damaged "${head}1 10 100\n" 'line 4: this cell has too many rates'
damaged "${head}1,5 10\n" 'line 4: expected a number'
damaged "${head}1 1\\0000\n" 'line 4: this is not a text file'
for rate in -0.0001 -1e-999 -inf NaN 1e999 1e39; do
  damaged "${head}1 $rate\n" 'line 4: a rate is negative or not finite'
done
for percents in '1 1' '101 1' '1 0' '1 nan'; do
  damaged "rows 2\ncolumns 1\npercents $percents\n${cells}end\n" \
    'the percents must fall from left to right, and be above 0 and at most 100'
done
refused . 'Is a directory'

# Comments, tabs, CR LF and a last line with no ending are all allowed.
printf '# rain\r\nrows 2\r\ncolumns\t1\r\npercents 1 0.01\r\n\r\n-0 1e1 # pole\r\n1 10\r\nend' > grids/good
query good > out
grep -qx 'rain rate: 10.000 mm/h' out

# One byte order mark at the very start changes nothing, whatever the first line is.
for first in '' '\n' '\r\n' ' \t' '# rain\n' "# $mark\n"; do
  printf "$mark$first$head${cells}end\n" > grids/marked
  query marked | cmp - out
done

# A second mark, or part of one, isn't ignored. Nor is one at any later byte.
for start in "$mark$mark" '\357' '\357\273' '\357\273\276' '\377\376'; do
  printf "$start$head${cells}end\n" > grids/marked
  refused marked "$bad_rows"
done
printf "$head${cells}end\n" > plain
for size in $(seq "$(wc -c < plain)"); do
  { head -c "$size" plain; printf "$mark"; tail -c "+$((size + 1))" plain; } > grids/marked
  line=$(($(head -c "$size" plain | wc -l) + 1))
  query marked 2>&1 | grep -q "^rainfade: marked: line $line: "
done

# The same file can't be reached outside the granted folder.
cp grids/good outside
ln -s ../outside grids/link
refused link 'Permission denied'

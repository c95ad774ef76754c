expect blend(10, 20, Fraction { part: 0, whole: 4 }) == 10
expect blend(10, 20, Fraction { part: 4, whole: 4 }) == 20

// Both are 12.5, which rounds up whichever way the line slopes.
expect blend(10, 20, Fraction { part: 1, whole: 4 }) == 13
expect blend(20, 10, Fraction { part: 3, whole: 4 }) == 13

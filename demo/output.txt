8192 pages were refused, but 7366 work
A write copies up to 10 pages, and takes up to 2.45ms
The power went during reading 25007
Reopening took 207.05ms, of at most 207.25ms
The slowest of 50000 writes took 2.45ms, and the mean was 0.884ms
7360 of 7360 counters hold their latest reading

help

pass
?
ideas
line
n
quit

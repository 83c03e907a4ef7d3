swap a pay a 160
pay a 1,000
ask d 1,000 offer
move 1,2
tip 1,000
order me,a,b,d,c, pay a 150,offer
quit

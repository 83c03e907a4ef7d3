tip 0
tip 40
next
tip 19
notes b
quit

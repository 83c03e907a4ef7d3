tip 501
tip 100
tip 0
notes d
move 1 pay d 100 pay a 10 pay b 20 pay c 10 offer
quit

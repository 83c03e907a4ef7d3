move 1 pay a 90
tip 501
tip 54
offer
quit

swap b pay b 40
tip 100
pay c 5
pass
yes
tip 59
tip 59
quit

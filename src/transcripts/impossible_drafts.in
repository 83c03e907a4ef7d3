yes
counter
ask a 20
swap a ask a 501 offer
pay b 2500 pay c 2500 pay d 2500
pay a 196
quit

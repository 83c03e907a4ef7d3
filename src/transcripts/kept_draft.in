swap a ask a 200
move 1 offer
swap a offer
quit

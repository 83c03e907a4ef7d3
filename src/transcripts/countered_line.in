pass
counter
pass
quit

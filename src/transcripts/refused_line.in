pass
no
pass
quit

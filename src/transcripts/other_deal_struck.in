pass
no
pass
pass
quit

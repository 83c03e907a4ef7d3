pass
no
pass
pass
pass
no
pass
no
tip 81
line
quit

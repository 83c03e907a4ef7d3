pass
yes
pass
no
pass
quit

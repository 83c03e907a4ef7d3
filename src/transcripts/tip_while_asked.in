pass
tip 101
no
tip 97
quit

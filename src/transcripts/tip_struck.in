tip 63
tip 63
notes d
pass
quit

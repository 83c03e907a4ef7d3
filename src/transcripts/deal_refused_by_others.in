pass
pass
pass
pass
pass
no
pass

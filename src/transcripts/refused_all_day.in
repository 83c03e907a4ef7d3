pass
pass
no
pass
no
pass
no
pass
no
pass
no

pass
Y
pass

pass
notes amina
next
notes amina
notes
notes me
notes a b
quit

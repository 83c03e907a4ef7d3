swap a ask a 442 offer
no
order me a c b d pay c 0 offer
notes a
notes c
next

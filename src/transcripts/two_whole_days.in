order me a b d c pay a 122 offer
yes
pass
order c d me a b ask d 83 offer
pass
notes a
pass
no
pass
order me c a d b pay a 35 pay c 53 pay d 33 offer
pass
pass
pass
notes daoud
pass
pass

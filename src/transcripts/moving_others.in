move bashir 5
SWAP Amina, Chadia PAY a +100 offer
offer
order you b a d c
quit

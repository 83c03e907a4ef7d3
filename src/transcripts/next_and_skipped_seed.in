move 3 pay a 20
next
offer
next
next

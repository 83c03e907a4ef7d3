ideas
swap amina pay amina 160 offer
ideas
next
ideas
quit

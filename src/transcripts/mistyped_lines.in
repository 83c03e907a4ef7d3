swap a ask a 200
dance
swap a tip 30
yes please
swap b next
offer swap b
swap
pay 30
move 6
order a b c d a
pay me 5
pay a -5
offer
quit

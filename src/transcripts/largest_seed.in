next
quit

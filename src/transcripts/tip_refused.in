swap a pay a 160
tip 146
tip 160
offer
notes a
quit

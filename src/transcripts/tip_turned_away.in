tip
tip a 30
tip 30 offer
tip -1
tip 2501
tip 30
tip 600
quit

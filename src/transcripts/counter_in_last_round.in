pass
pass
pass
yes
pass
pass
pass
counter
offer
pass

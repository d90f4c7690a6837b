# ann's messages reach cat by way of bob, until bob turns lazy.
nodes ann,bob,cat
topic news all
link bob ann,cat 20ms

at 1s publish ann news every 1s
at 2.5s lazy bob
at 5s show ann
run 5s

# Ten honest nodes dial a hub whose mesh has room for six. Without gossip, four get nothing.
nodes hub,n1..n10
topic news all
link n1..n10 hub 20ms
set gossip 3s

at 2s publish hub news every 1s until 11s
run 15s

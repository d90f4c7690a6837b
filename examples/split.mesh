# Two groups of three are split for four seconds, while the west goes on publishing.
nodes west1..west3,east1..east3
topic news all
link all all 20ms

at 2s publish west1 news every 1s until 11s
at 4.5s cut west1..west3 east1..east3
at 8.5s restore west1..west3 east1..east3
run 12s

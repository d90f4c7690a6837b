# After ten seconds, 24 of 40 nodes stop doing their share. The honest ones find each other.
nodes good1..good16,lazy1..lazy14,slow1..slow5,bad1..bad5
topic news all
link all all 10ms..80ms pick 8

at 2s publish good1..good2 news every 500ms
at 10s lazy lazy1..lazy14
at 10s slow slow1..slow5 2s
at 10s faulty bad1..bad5 50%
run 40s

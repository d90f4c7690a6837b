# Reviews

## 2027-01-07, of 864de54

One bug, of speed. I found no wrong answer and no panic.

### Bug: a hub with a topic for each client takes minutes

Ten thousand clients dial one hub. Each has a topic of its own with the hub, and is sent one message:

    { echo 'nodes hub,n1..n10000'; echo 'link n1..n10000 hub 20ms'
      for i in $(seq 10000); do echo "topic t$i hub,n$i"; echo "at 5s publish hub t$i"; done
    } | tmp/main

- **Right answer:** the report, in seconds. The whole run is 10,000 meshes of two nodes and 10,000
  deliveries. The same topics and messages take 1.7 s and 38 MB if each client has a server of its own,
  and the same hub and clients take 0.4 s with one topic and one message. README.md offers a hub of 60,000
  nodes, and sets no limit on topics.
- **What it did:** it gave the report, with full coverage, after 350 s, and used 4 GB. With 1,000, 2,000
  and 4,000 clients it took 1.5 s, 5 s and 24 s.

### For the owner to decide

README.md or NOTES.md names each of these gaps, so they aren't bugs, but each could hurt a user. In the
scripts, `/` stands for a new line.

1. **With gossip off, a restored split often never heals.** With 10 of the seeds 1 to 20, including the
   default, coverage here is 49.4%: the far half gets nothing in the four and a half minutes after
   `restore`. With the others it's 100%, as it is at the default seed with `set gossip 3s`. This is the
   trial that the ticket asks for, and the small example in README.md does heal.

       nodes n1..n100 / topic t all / link all all 20ms pick 12 / at 5s cut n1..n50 n51..n100
       at 30s restore all all / at 40s publish n1 t every 1s / run 5m

2. **A cut lets a lazy peer off** (the open question in NOTES.md). Here b is dismissed at 3s. Add
   `at 2.5s cut a b / at 2.5s restore a b`, and it keeps a score of 0.00 and is a partner again. A cut also
   wipes a duty that b had failed to escape by disconnecting at 2.3s and reconnecting at 2.4s.

       nodes a,b / topic t all / link a b 20ms / at 0s lazy b / at 2.1s publish a t / run 5s

3. **With gossip off, a node whose partners are all lazy keeps them.** Here v gets none of 56 messages and
   dismisses nobody, though it's linked to the publisher. SPEC.md says that those who only take are replaced.

       nodes v,p,l1..l4,h1..h4 / topic t all / link v l1..l4 20ms / link p h1..h4,v 20ms
       at 0s cut p v / at 3s restore p v / at 0s lazy l1..l4 / at 5s publish p t every 1s

4. **With gossip off, a full hub shuts honest nodes out.** Without its `set gossip` line,
   examples/hub.mesh delivers 60 of 100.

5. **A link that's a little too slow gets an honest peer dismissed, with no warning.** At 251ms, b is
   dismissed for missed duties and gets 2 of 59 messages, even with gossip.

       nodes a,b / topic t all / link a b 251ms / set gossip 3s / at 2s publish a t every 1s

6. **A penalty can fade before it's acted on.** With `set fade 99%` and `set invalid-penalty 0.5`, a partner
   that sent 58 invalid messages was never dismissed.

7. **Many `cut` and `restore` lines that name `all` take a lot of memory.** Among 10,000 nodes, isolating
   2,000 in turn by `cut nX all` and `restore nX all` took 3.3 GB and 6 s. Doing it by `disconnect` and
   `reconnect` took 84 MB and 4 s. NOTES.md says just that memory limits a script's size.

### What I tried

- 40,000 random scripts through the built program, with cuts, restores, disconnections, lazy, slow and
  faulty peers, instant links, round trips of exactly the deadline and many tied times, with gossip on and
  off. No honest peer was penalized, no negative score was invited, and credits equalled deliveries. Among
  honest nodes with gossip, the deliveries were no fewer than the uncut links promise, and no more than the
  cuts allow.
- 3,000 such scripts without `cut` or `restore`, against the build from before those steps. The reports
  were the same.
- Odd input: an empty script, a byte order mark, CR LF, control characters, malformed `cut` lines, times
  from 1ns to the clock's limit, the largest counts and seeds, a folder as the script, and a full disk.
- Size: 10,000 nodes with every link cut and restored in turn each second (9 s), 1,000 nodes that are all
  linked (15 s), and a run of 24 hours (6 s).
- What README.md calls proved, against the claims. In a scratch copy, `stet prove` still passed when
  `disconnect` left its node online and each heartbeat restored a cut link. So "only a `cut` or a `restore`
  step changes which links are cut" is proved only among steps, and it isn't proved that a node that
  disconnects goes offline. The program does both rightly.

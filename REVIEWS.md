# Reviews

## 2027-01-07, of 864de54

One bug, of speed. I found no wrong answer and no panic.

### Bug: a hub with a topic for each client takes minutes

Ten thousand clients dial one hub. Each has a topic of its own with the hub, and is sent one message:

    { echo 'nodes hub,n1..n10000'; echo 'link n1..n10000 hub 20ms'
      for i in $(seq 10000); do echo "topic t$i hub,n$i"; echo "at 5s publish hub t$i"; done
    } | tmp/main

- **Right answer:** the report, in seconds. The whole run is 10,000 meshes of two nodes and 10,000
  deliveries. The same topics and messages take 1.7 s and 38 MB if each client has a server of its own,
  and the same hub and clients take 0.4 s with one topic and one message. README.md offers a hub of 60,000
  nodes, and sets no limit on topics.
- **What it did:** it gave the report, with full coverage, after 350 s, and used 4 GB. With 1,000, 2,000
  and 4,000 clients it took 1.5 s, 5 s and 24 s.

### For the owner to decide

README.md or NOTES.md names each of these gaps, so they aren't bugs, but each could hurt a user. In the
scripts, `/` stands for a new line.

1. **With gossip off, a restored split often never heals.** With 10 of the seeds 1 to 20, including the
   default, coverage here is 49.4%: the far half gets nothing in the four and a half minutes after
   `restore`. With the others it's 100%, as it is at the default seed with `set gossip 3s`. This is the
   trial that the ticket asks for, and the small example in README.md does heal.

       nodes n1..n100 / topic t all / link all all 20ms pick 12 / at 5s cut n1..n50 n51..n100
       at 30s restore all all / at 40s publish n1 t every 1s / run 5m

2. **A cut lets a lazy peer off** (the open question in NOTES.md). Here b is dismissed at 3s. Add
   `at 2.5s cut a b / at 2.5s restore a b`, and it keeps a score of 0.00 and is a partner again. A cut also
   wipes a duty that b had failed to escape by disconnecting at 2.3s and reconnecting at 2.4s.

       nodes a,b / topic t all / link a b 20ms / at 0s lazy b / at 2.1s publish a t / run 5s

3. **With gossip off, a node whose partners are all lazy keeps them.** Here v gets none of 56 messages and
   dismisses nobody, though it's linked to the publisher. SPEC.md says that those who only take are replaced.

       nodes v,p,l1..l4,h1..h4 / topic t all / link v l1..l4 20ms / link p h1..h4,v 20ms
       at 0s cut p v / at 3s restore p v / at 0s lazy l1..l4 / at 5s publish p t every 1s

4. **With gossip off, a full hub shuts honest nodes out.** Without its `set gossip` line,
   examples/hub.mesh delivers 60 of 100.

5. **A link that's a little too slow gets an honest peer dismissed, with no warning.** At 251ms, b is
   dismissed for missed duties and gets 2 of 59 messages, even with gossip.

       nodes a,b / topic t all / link a b 251ms / set gossip 3s / at 2s publish a t every 1s

6. **A penalty can fade before it's acted on.** With `set fade 99%` and `set invalid-penalty 0.5`, a partner
   that sent 58 invalid messages was never dismissed.

7. **Many `cut` and `restore` lines that name `all` take a lot of memory.** Among 10,000 nodes, isolating
   2,000 in turn by `cut nX all` and `restore nX all` took 3.3 GB and 6 s. Doing it by `disconnect` and
   `reconnect` took 84 MB and 4 s. NOTES.md says just that memory limits a script's size.

### What I tried

- 40,000 random scripts through the built program, with cuts, restores, disconnections, lazy, slow and
  faulty peers, instant links, round trips of exactly the deadline and many tied times, with gossip on and
  off. No honest peer was penalized, no negative score was invited, and credits equalled deliveries. Among
  honest nodes with gossip, the deliveries were no fewer than the uncut links promise, and no more than the
  cuts allow.
- 3,000 such scripts without `cut` or `restore`, against the build from before those steps. The reports
  were the same.
- Odd input: an empty script, a byte order mark, CR LF, control characters, malformed `cut` lines, times
  from 1ns to the clock's limit, the largest counts and seeds, a folder as the script, and a full disk.
- Size: 10,000 nodes with every link cut and restored in turn each second (9 s), 1,000 nodes that are all
  linked (15 s), and a run of 24 hours (6 s).
- What README.md calls proved, against the claims. In a scratch copy, `stet prove` still passed when
  `disconnect` left its node online and each heartbeat restored a cut link. So "only a `cut` or a `restore`
  step changes which links are cut" is proved only among steps, and it isn't proved that a node that
  disconnects goes offline. The program does both rightly.

## 2027-01-07, of 622ff40

A second review of the same code, which looked where the first didn't. Three more bugs, all of speed, and
none needs a hub. I found no answer that the rules forbid, and no panic. Each time is from a run by itself.

### Bug 1: a busy topic takes minutes if the nodes are all linked

A thousand nodes are all linked, and one publishes 100 messages a second for a minute:

    nodes n1..n1000
    topic t all
    link all all 20ms
    at 2s publish n1 t every 10ms

- **Right answer:** the report, in some tens of seconds. With gossip off, messages travel only along meshes,
  which are small however many links there are. With `pick 8` on the `link` line, the same 5,795,199
  deliveries take 14 s. With all of the links and just one message, the run takes 7 s.
- **What it did:** it gave the report, with full coverage, after 266 s.

### Bug 2: many small topics take minutes before the run even starts

Separate pairs of nodes each have a link, a topic and one message:

    { echo 'nodes a1..a100000,b1..b100000'
      for i in $(seq 100000); do
        echo "link a$i b$i 20ms"; echo "topic t$i a$i,b$i"; echo "at 5s publish a$i t$i"
      done
    } | tmp/main

- **Right answer:** the report, in seconds. Each node has one neighbor and one topic. The same nodes and
  links take 5 s with one topic for all and no message, and NOTES.md says that only memory limits a script.
- **What it did:** it gave the report after 166 s. With 25,000 and 50,000 pairs it took 11 s and 42 s.
  With no messages and `run 1ms`, the 100,000 pairs still took 144 s.

### Bug 3: gossip on many topics takes over a minute, even between two nodes

    { echo 'nodes a,b'; echo 'link a b 20ms'; echo 'set gossip 3s'
      for i in $(seq 20000); do echo "topic t$i all"; echo "at 5s publish a t$i every 1s"; done
    } | tmp/main

- **Right answer:** the report, in seconds. There are 1.1 million deliveries, 2.2 million offers of at most
  three messages each, and no requests. It takes 1.4 s with gossip off, and 1.1 s with gossip on and all of
  the same messages on one topic.
- **What it did:** it gave the report after 75 s. With 5,000 and 10,000 topics it took 4 s and 11 s.

### For the owner to decide

These go on from the list above, and `/` again stands for a new line.

8. **A peer that has turned honest can still miss a new duty.** No document names this one. Here b is lazy
   from 2s to 3s, and drops its copy for c. c gets the message by way of s, and passes it to b at 22.14s.
   Though b has been honest for 19 seconds, it sends no receipt, and c dismisses it for missed duties. Add
   `at 10s cut b c / at 10s restore b c`, and b does send one, and stays. I don't count it as a bug, since b
   did drop that copy. But README.md says of `honest` just that "they behave again".

       nodes p,s,b,c / topic t all / link p,c s,b 20ms / at 2s slow s 20s / at 2s lazy b
       at 2.1s publish p t / at 3s honest b

9. **A later `link` line for the same pair is ignored, with no warning** (NOTES.md). This is a natural way to
   script one slow link, but the message takes 0.020s. With the two `link` lines swapped, it takes 0.200s.

       nodes a,b,c / topic t b,c / link all all 20ms / link b c 200ms / at 2s publish b t

10. **With gossip off, a message at `0s` reaches nobody** (NOTES.md), since meshes start empty. This honest
    network shows 0.0%, and neither the report nor README.md says why.

        nodes n1..n20 / topic t all / link all all 20ms pick 4 / at 0s publish n1 t

### What I tried

- 50,000 random scripts against a model of the whole network in Python, comparing every line of the report,
  with `--invitations` and `show`. They had up to 10 nodes and 3 topics, every setting and kind of step, and
  many tied times. All agreed. The model took the program's lots, and checked that each was allowed. I wrote
  it after reading the code, so it could share a misreading. Shares were 100%, and latencies were fixed.
- Chance, which that leaves out: `pick`, lots and latency ranges were even over 3,000 seeds, including
  negative ones. Lazy and faulty shares from 0% to 100% were right over 100,000 messages.
- Some 50 spellings of times, ranges and points. The examples cut short at every byte, given twice, in
  UTF-16, and through a link or a pipe. The report piped back in, and closed input and output. With bare CR
  line ends, a script that starts with a comment is all comment, and reports 0 nodes.
- The tables in README.md, which match the program.
- Size, each in under 30 s: 100,000 nodes in a chain or with `pick 4`, a hub of 60,000 with gossip or that
  dials them all, a slow hub that recovers, 200,000 `publish` lines, a node that holds ten minutes of
  packets, an hour of `gossip 1h`, and `show all` of 10,000 nodes 20 times (915 MB).

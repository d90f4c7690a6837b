// Tests gossip, through the whole command.
import server/scenarios
import ../main { expect_report }

test "a node that a full mesh refused fetches the message" with scenarios {
  input = """
    nodes hub,bob,cat
    topic news all
    link hub bob 20ms
    link cat hub 30ms
    set mesh-size 1
    set mesh-max 1
    set mesh-own 1
    set gossip 3s
    at 2100ms publish bob news
    at 6s show cat
    run 6s
    """
  stdout = """
    3 nodes, 1 message, 6s

    Coverage
    topic  receivers  delivered  coverage  fetched  median  slowest
    news   honest           2/2    100.0%        1  0.020s   0.990s

    Gossip: 12 offers, 1 request

    Coverage of honest receivers, by time of publishing
    from  coverage
      2s    100.0%  ########################################

    Dismissals: none

    Invitations and refusals
      time  node  decision  neighbor  topic  grounds
    0.000s  hub   invited   bob       news   score 0.00
    0.666s  cat   invited   hub       news   score 0.00
    0.696s  hub   refused   cat       news   mesh full

    Neighbors of cat at 6s
    neighbor  score  credit  missed  invalid  firsts  link    meshes
    hub        0.85    0.85    0.00     0.00       1  dialed  out of news until 10.726s

    """
  expect_report("--invitations", input, stdout)
}

test "a node fetches a message that exposes its lazy partner" with scenarios {
  input = """
    nodes ann,bob,cat
    topic news all
    link ann bob 20ms
    link cat ann 30ms
    set mesh-size 1
    set mesh-max 1
    set mesh-own 1
    set gossip 3s
    set wait 1s
    at 2s lazy bob
    at 2100ms publish cat news
    at 5s show ann
    run 5s
    """
  stdout = """
    3 nodes, 1 message, 5s

    Coverage
    topic  receivers  delivered  coverage  fetched  median  slowest
    news   honest           1/1    100.0%        1  0.656s   0.656s
    news   lazy             1/1    100.0%        0  0.676s   0.676s

    Gossip: 9 offers, 1 request

    Coverage of honest receivers, by time of publishing
    from  coverage
      2s    100.0%  ########################################

    Dismissals: 1 for missed duties
      time  node  dismissed  topic  reason         score  credit  missed  invalid  waits until
    4.000s  ann   bob        news   missed duties  -2.00    0.00   -2.00     0.00       5.000s

    Neighbors of ann at 5s
    neighbor  score  credit  missed  invalid  firsts  link      meshes
    bob       -2.00    0.00   -2.00     0.00       0  dialed    -
    cat        0.90    0.90    0.00     0.00       1  accepted  in news

    """
  expect_report("", input, stdout)
}

test "a node may ask several neighbors, and only the first earns credit" with scenarios {
  input = """
    nodes ann,bob,cat,dan
    topic news all
    link ann bob,cat 20ms
    link dan bob 200ms
    link dan cat 100ms
    set mesh-size 0
    set mesh-max 0
    set mesh-own 0
    set gossip 3s
    at 1500ms publish ann news
    at 6s show dan
    run 6s
    """
  stdout = """
    4 nodes, 1 message, 6s

    Coverage
    topic  receivers  delivered  coverage  fetched  median  slowest
    news   honest           3/3    100.0%        3  0.560s   1.300s

    Gossip: 24 offers, 4 requests

    Coverage of honest receivers, by time of publishing
    from  coverage
      1s    100.0%  ########################################

    Dismissals: none

    Neighbors of dan at 6s
    neighbor  score  credit  missed  invalid  firsts  link    meshes
    bob        0.00    0.00    0.00     0.00       0  dialed  -
    cat        0.85    0.85    0.00     0.00       1  dialed  -

    """
  expect_report("", input, stdout)
}

test "a lazy node answers only for its own messages" with scenarios {
  input = """
    nodes ann,bob,cat
    topic news all
    link bob ann,cat 20ms
    set mesh-size 0
    set mesh-max 0
    set mesh-own 0
    set gossip 3s
    at 1s lazy bob
    at 1s publish ann news
    at 1100ms publish bob news
    at 3500ms publish ann news
    at 6s show ann,cat
    run 6s
    """
  stdout = """
    3 nodes, 3 messages, 6s

    Coverage
    topic  receivers  delivered  coverage  fetched  median  slowest
    news   honest           2/4     50.0%        2  0.293s   0.293s
    news   lazy             1/2     50.0%        1  0.060s   0.060s

    Gossip: 8 offers, 4 requests

    Coverage of honest receivers, by time of publishing
    from  coverage
      1s     66.6%  ##########################..............
      3s      0.0%  ........................................

    Dismissals: none

    Neighbors of ann at 6s
    neighbor  score  credit  missed  invalid  firsts  link      meshes
    bob       -0.91    0.80   -1.71     0.00       1  accepted  -

    Neighbors of cat at 6s
    neighbor  score  credit  missed  invalid  firsts  link      meshes
    bob       -0.95    0.76   -1.71     0.00       1  accepted  -

    """
  expect_report("", input, stdout)
}

test "a faulty node's answer is rubbish, and meets no duty" with scenarios {
  input = """
    nodes ann,bob,cat,dan
    topic news all
    link ann bob,cat 20ms
    link dan bob,cat 30ms
    set mesh-size 0
    set mesh-max 0
    set mesh-own 0
    set gossip 3s
    at 1s faulty bob
    at 1500ms publish ann news every 2s until 4s
    at 6s show dan
    run 6s
    """
  stdout = """
    4 nodes, 2 messages, 6s

    Coverage
    topic  receivers  delivered  coverage  fetched  median  slowest
    news   honest           4/4    100.0%        4  0.560s   1.090s
    news   faulty           2/2    100.0%        2  0.560s   0.560s

    Gossip: 30 offers, 7 requests

    Coverage of honest receivers, by time of publishing
    from  coverage
      1s    100.0%  ########################################
      3s    100.0%  ########################################

    Dismissals: none

    Neighbors of dan at 6s
    neighbor   score  credit  missed  invalid  firsts  link    meshes
    bob       -18.08    0.00   -1.80   -16.28       0  dialed  -
    cat         1.71    1.71    0.00     0.00       2  dialed  -

    """
  expect_report("", input, stdout)
}

test "a node that's back fetches just what's still offered" with scenarios {
  input = """
    nodes ann,bob
    topic news all
    link ann bob 20ms
    set gossip 2s
    at 1500ms disconnect bob
    at 3s publish ann news
    at 3001ms publish ann news
    at 4900ms reconnect bob
    at 7s show bob
    run 7s
    """
  stdout = """
    2 nodes, 2 messages, 7s

    Coverage
    topic  receivers  delivered  coverage  fetched  median  slowest
    news   offline          1/2     50.0%        1  2.059s   2.059s

    Gossip: 3 offers, 1 request

    Coverage of honest receivers, by time of publishing: none

    Dismissals: none

    Neighbors of bob at 7s
    neighbor  score  credit  missed  invalid  firsts  link      meshes
    ann        0.90    0.90    0.00     0.00       1  accepted  in news

    """
  expect_report("", input, stdout)
}

test "a slow neighbor isn't asked again while its duty is open" with scenarios {
  input = """
    nodes ann,bob
    topic news all
    link ann bob 20ms
    set mesh-size 0
    set mesh-max 0
    set mesh-own 0
    set gossip 3s
    set deadline 5s
    at 1s slow ann 4s
    at 1s publish ann news
    at 12s show ann,bob
    run 12s
    """
  stdout = """
    2 nodes, 1 message, 12s

    Coverage
    topic  receivers  delivered  coverage  fetched  median  slowest
    news   honest           1/1    100.0%        1  8.060s   8.060s

    Gossip: 6 offers, 1 request

    Coverage of honest receivers, by time of publishing
    from  coverage
      1s    100.0%  ########################################

    Dismissals: none

    Neighbors of ann at 12s
    neighbor  score  credit  missed  invalid  firsts  link    meshes
    bob        0.00    0.00    0.00     0.00       0  dialed  -

    Neighbors of bob at 12s
    neighbor  score  credit  missed  invalid  firsts  link      meshes
    ann        0.85    0.85    0.00     0.00       1  accepted  -

    """
  expect_report("", input, stdout)
}

test "each topic's offer has just its own recent messages" with scenarios {
  input = """
    set mesh-size 0
    set mesh-max 0
    set mesh-own 0
    nodes a,b
    link a b 20ms
    set gossip 2s
    topic t1 all
    topic t2 all
    topic quiet all
    topic own a
    at 1100ms publish a t2 every 1s until 4s
    at 2200ms publish b t1
    at 2300ms publish a own
    at 7s show all
    run 7s
    """
  stdout = """
    2 nodes, 5 messages, 7s

    Coverage
    topic  receivers  delivered  coverage  fetched  median  slowest
    t1     honest           1/1    100.0%        1  0.360s   0.360s
    t2     honest           3/3    100.0%        3  0.960s   0.960s

    Gossip: 12 offers, 4 requests

    Coverage of honest receivers, by time of publishing
    from  coverage
      1s    100.0%  ########################################
      2s    100.0%  ########################################
      3s    100.0%  ########################################

    Dismissals: none

    Neighbors of a at 7s
    neighbor  score  credit  missed  invalid  firsts  link    meshes
    b          0.80    0.80    0.00     0.00       1  dialed  -

    Neighbors of b at 7s
    neighbor  score  credit  missed  invalid  firsts  link      meshes
    a          2.43    2.43    0.00     0.00       3  accepted  -

    """
  expect_report("", input, stdout)
}

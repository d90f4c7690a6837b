// Tests links that are cut and restored, through the whole command.
import server/scenarios
import ../main { expect_report }

test "a split shows as a dip for honest receivers, and ends when it's healed" with scenarios {
  input = """
    nodes ann,bob,cat,dan
    topic news all
    link ann bob 20ms
    link bob cat 30ms
    link cat dan 10ms
    at 1100ms publish ann news every 1s until 8s
    at 2900ms cut ann,bob cat,dan
    at 5900ms restore ann,bob cat,dan
    at 4s show bob
    run 9s
    """
  stdout = """
    4 nodes, 7 messages, 9s

    Coverage
    topic  receivers  delivered  coverage  median  slowest
    news   honest         13/21     61.9%  0.020s   0.060s

    Coverage of honest receivers, by time of publishing
    from  coverage
      1s    100.0%  ########################################
      2s    100.0%  ########################################
      3s     33.3%  #############...........................
      4s     33.3%  #############...........................
      5s     33.3%  #############...........................
      6s     33.3%  #############...........................
      7s    100.0%  ########################################

    Dismissals: none

    Invitations and refusals
      time  node  decision  neighbor  topic  grounds
    0.000s  ann   invited   bob       news   score 0.00
    0.250s  bob   invited   cat       news   score 0.00
    0.500s  cat   invited   dan       news   score 0.00
    6.250s  bob   invited   cat       news   score 0.00

    Neighbors of bob at 4s
    neighbor  score  credit  missed  invalid  firsts  link      meshes
    ann        2.70    2.70    0.00     0.00       3  accepted  in news
    cat        0.00    0.00    0.00     0.00       0  down      -

    """
  expect_report("--invitations", input, stdout)
}

test "after a split heals, gossip fetches what's still offered" with scenarios {
  input = """
    nodes ann,bob,cat,dan
    topic news all
    link ann bob 20ms
    link bob cat 30ms
    link cat dan 10ms
    at 1100ms publish ann news every 1s until 8s
    at 2900ms cut ann,bob cat,dan
    at 5900ms restore ann,bob cat,dan
    set gossip 2s
    at 9s show cat
    run 9s
    """
  stdout = """
    4 nodes, 7 messages, 9s

    Coverage
    topic  receivers  delivered  coverage  fetched  median  slowest
    news   honest         17/21     80.9%        2  0.050s   1.250s

    Gossip: 38 offers, 2 requests

    Coverage of honest receivers, by time of publishing
    from  coverage
      1s    100.0%  ########################################
      2s    100.0%  ########################################
      3s     33.3%  #############...........................
      4s     33.3%  #############...........................
      5s    100.0%  ########################################
      6s    100.0%  ########################################
      7s    100.0%  ########################################

    Dismissals: none

    Neighbors of cat at 9s
    neighbor  score  credit  missed  invalid  firsts  link      meshes
    bob        3.96    3.96    0.00     0.00       5  accepted  in news
    dan        0.00    0.00    0.00     0.00       0  dialed    in news

    """
  expect_report("", input, stdout)
}

test "a message goes around a cut link" with scenarios {
  input = """
    nodes ann,bob,cat
    topic news all
    link ann bob,cat 20ms
    link bob cat 30ms
    at 2s cut cat ann
    at 2100ms publish ann news
    at 3s show ann,cat
    run 3s
    """
  stdout = """
    3 nodes, 1 message, 3s

    Coverage
    topic  receivers  delivered  coverage  median  slowest
    news   honest           2/2    100.0%  0.020s   0.050s

    Coverage of honest receivers, by time of publishing
    from  coverage
      2s    100.0%  ########################################

    Dismissals: none

    Neighbors of ann at 3s
    neighbor  score  credit  missed  invalid  firsts  link    meshes
    bob        0.00    0.00    0.00     0.00       0  dialed  in news
    cat        0.00    0.00    0.00     0.00       0  down    -

    Neighbors of cat at 3s
    neighbor  score  credit  missed  invalid  firsts  link      meshes
    ann        0.00    0.00    0.00     0.00       0  down      -
    bob        0.95    0.95    0.00     0.00       1  accepted  in news

    """
  expect_report("", input, stdout)
}

test "a link is up only while it isn't cut and both ends are online" with scenarios {
  input = """
    nodes ann,bob,cat
    topic news all
    link ann bob,cat 20ms
    at 1500ms disconnect bob,cat
    at 2s cut all all
    at 2500ms reconnect bob
    at 2500ms restore ann cat
    at 3s show ann
    at 3500ms restore bob ann
    at 3500ms reconnect cat
    at 5s show ann
    run 5s
    """
  stdout = """
    3 nodes, 0 messages, 5s

    Coverage: none

    Coverage of honest receivers, by time of publishing: none

    Dismissals: none

    Neighbors of ann at 3s
    neighbor  score  credit  missed  invalid  firsts  link  meshes
    bob        0.00    0.00    0.00     0.00       0  down  -
    cat        0.00    0.00    0.00     0.00       0  down  -

    Neighbors of ann at 5s
    neighbor  score  credit  missed  invalid  firsts  link    meshes
    bob        0.00    0.00    0.00     0.00       0  dialed  in news
    cat        0.00    0.00    0.00     0.00       0  dialed  in news

    """
  expect_report("", input, stdout)
}

test "an invitation is lost with a cut, even if the link is restored at once" with scenarios {
  input = """
    nodes ann,bob
    topic news all
    link ann bob 2s
    set heartbeat 10s
    at 1s cut ann bob
    at 1s restore ann bob
    at 4s show bob
    at 6s restore all all
    at 8s show ann
    run 9s
    """
  stdout = """
    2 nodes, 0 messages, 9s

    Coverage: none

    Coverage of honest receivers, by time of publishing: none

    Dismissals: none

    Invitations and refusals
      time  node  decision  neighbor  topic  grounds
    0.000s  ann   invited   bob       news   score 0.00
    5.000s  bob   invited   ann       news   score 0.00

    Neighbors of bob at 4s
    neighbor  score  credit  missed  invalid  firsts  link      meshes
    ann        0.00    0.00    0.00     0.00       0  accepted  -

    Neighbors of ann at 8s
    neighbor  score  credit  missed  invalid  firsts  link    meshes
    bob        0.00    0.00    0.00     0.00       0  dialed  in news

    """
  expect_report("--invitations", input, stdout)
}

test "a bad partner is dismissed across a cut, and waits after it's restored" with scenarios {
  input = """
    nodes ann,bob
    topic news all
    link ann bob 20ms
    at 2s faulty bob
    at 2100ms publish bob news
    at 2200ms cut ann bob
    at 2300ms cut bob ann
    at 3600ms restore ann bob
    at 4s show ann,bob
    run 4s
    """
  stdout = """
    2 nodes, 1 message, 4s

    Coverage
    topic  receivers  delivered  coverage  median  slowest
    news   honest           0/1      0.0%       -        -

    Coverage of honest receivers, by time of publishing
    from  coverage
      2s      0.0%  ........................................

    Dismissals: 1 for invalid messages
      time  node  dismissed  topic  reason             score  credit  missed  invalid  waits until
    3.000s  ann   bob        news   invalid messages  -19.00    0.00    0.00   -19.00      13.000s

    Neighbors of ann at 4s
    neighbor   score  credit  missed  invalid  firsts  link    meshes
    bob       -19.00    0.00    0.00   -19.00       0  dialed  out of news until 13.000s

    Neighbors of bob at 4s
    neighbor  score  credit  missed  invalid  firsts  link      meshes
    ann        0.00    0.00    0.00     0.00       0  accepted  -

    """
  expect_report("", input, stdout)
}

// Tests nodes that disconnect and reconnect, through the whole command.
import server/scenarios
import ../main { expect_report }

test "a publisher that drops out with a copy on its way takes its partner back" with scenarios {
  input = """
    nodes ann,bob
    topic news all
    link ann bob 20ms
    at 2s publish ann news every 1s
    at 2010ms disconnect ann
    at 2900ms reconnect ann
    at 6s show ann
    run 6s
    """
  stdout = """
    2 nodes, 5 messages, 6s

    Coverage
    topic  receivers  delivered  coverage  median  slowest
    news   honest           3/5     60.0%  0.020s   0.020s

    Coverage of honest receivers, by time of publishing
    from  coverage
      2s      0.0%  ........................................
      3s      0.0%  ........................................
      4s    100.0%  ########################################
      5s    100.0%  ########################################
      6s    100.0%  ########################################

    Dismissals: none

    Invitations and refusals
      time  node  decision  neighbor  topic  grounds
    0.000s  ann   invited   bob       news   score 0.00
    3.000s  ann   invited   bob       news   score 0.00

    Neighbors of ann at 6s
    neighbor  score  credit  missed  invalid  firsts  link    meshes
    bob        0.00    0.00    0.00     0.00       0  dialed  in news

    """
  expect_report("--invitations", input, stdout)
}

test "an offline node dismisses for an overdue duty, but not for one that it forgave"
    with scenarios {
  input = """
    nodes ann,bob,cat,dan
    topic news ann,bob
    topic sport cat,dan
    link ann bob 20ms
    link cat dan 20ms
    at 2s lazy bob,dan
    at 2100ms publish ann news
    at 2100ms publish cat sport
    at 2600ms disconnect ann
    at 2601ms disconnect cat
    at 5s show ann,cat
    run 5s
    """
  stdout = """
    4 nodes, 2 messages, 5s

    Coverage
    topic  receivers  delivered  coverage  median  slowest
    news   lazy             1/1    100.0%  0.020s   0.020s
    sport  lazy             1/1    100.0%  0.020s   0.020s

    Coverage of honest receivers, by time of publishing: none

    Dismissals: 1 for missed duties
      time  node  dismissed  topic  reason         score  credit  missed  invalid  waits until
    3.500s  cat   dan        sport  missed duties  -2.00    0.00   -2.00     0.00      13.500s

    Neighbors of ann at 5s
    neighbor  score  credit  missed  invalid  firsts  link  meshes
    bob        0.00    0.00    0.00     0.00       0  down  -

    Neighbors of cat at 5s
    neighbor  score  credit  missed  invalid  firsts  link  meshes
    dan       -1.90    0.00   -1.90     0.00       0  down  out of sport until 13.500s

    """
  expect_report("", input, stdout)
}

test "a bad partner that leaves is dismissed, and waits as long as if it had stayed"
    with scenarios {
  input = """
    nodes ann,bob
    topic news all
    link ann bob 20ms
    set wait 50s
    set fade 50%
    at 2s faulty bob
    at 2100ms publish bob news
    at 2200ms honest bob
    at 2500ms disconnect bob
    at 13s reconnect bob
    at 15s show ann
    run 15s
    """
  stdout = """
    2 nodes, 1 message, 15s

    Coverage
    topic  receivers  delivered  coverage  median  slowest
    news   honest           0/1      0.0%       -        -

    Coverage of honest receivers, by time of publishing
    from  coverage
      2s      0.0%  ........................................

    Dismissals: 1 for invalid messages
      time  node  dismissed  topic  reason             score  credit  missed  invalid  waits until
    3.000s  ann   bob        news   invalid messages  -10.00    0.00    0.00   -10.00      53.000s

    Invitations and refusals
       time  node  decision  neighbor  topic  grounds
     0.000s  ann   invited   bob       news   score 0.00
    13.500s  bob   invited   ann       news   score 0.00
    13.520s  ann   refused   bob       news   waiting period

    Neighbors of ann at 15s
    neighbor  score  credit  missed  invalid  firsts  link    meshes
    bob        0.00    0.00    0.00     0.00       0  dialed  out of news until 63.520s

    """
  expect_report("--invitations", input, stdout)
}

test "a lazy partner that leaves is dismissed once its duty is overdue" with scenarios {
  input = """
    nodes ann,bob
    topic news all
    link ann bob 20ms
    at 2s lazy bob
    at 2600ms publish ann news
    at 2700ms disconnect bob
    at 5s show ann,bob
    run 5s
    """
  stdout = """
    2 nodes, 1 message, 5s

    Coverage
    topic  receivers  delivered  coverage  median  slowest
    news   lazy             1/1    100.0%  0.020s   0.020s

    Coverage of honest receivers, by time of publishing: none

    Dismissals: 1 for missed duties
      time  node  dismissed  topic  reason         score  credit  missed  invalid  waits until
    4.000s  ann   bob        news   missed duties  -2.00    0.00   -2.00     0.00      14.000s

    Neighbors of ann at 5s
    neighbor  score  credit  missed  invalid  firsts  link  meshes
    bob       -2.00    0.00   -2.00     0.00       0  down  out of news until 14.000s

    Neighbors of bob at 5s
    neighbor  score  credit  missed  invalid  firsts  link  meshes
    ann        0.90    0.90    0.00     0.00       1  down  -

    """
  expect_report("", input, stdout)
}

test "a bad partner that's soon back is dismissed from each mesh, and is told" with scenarios {
  input = """
    nodes ann,bob
    topic news all
    topic sport all
    link ann bob 20ms
    at 2s faulty bob
    at 2100ms publish bob news
    at 2200ms disconnect bob
    at 2600ms reconnect bob
    at 5s show bob
    run 5s
    """
  stdout = """
    2 nodes, 1 message, 5s

    Coverage
    topic  receivers  delivered  coverage  median  slowest
    news   honest           0/1      0.0%       -        -

    Coverage of honest receivers, by time of publishing
    from  coverage
      2s      0.0%  ........................................

    Dismissals: 2 for invalid messages
      time  node  dismissed  topic  reason             score  credit  missed  invalid  waits until
    3.000s  ann   bob        news   invalid messages  -19.00    0.00    0.00   -19.00      13.000s
    3.000s  ann   bob        sport  invalid messages  -19.00    0.00    0.00   -19.00      13.000s

    Invitations and refusals
      time  node  decision  neighbor  topic  grounds
    0.000s  ann   invited   bob       news   score 0.00
    0.000s  ann   invited   bob       sport  score 0.00

    Neighbors of bob at 5s
    neighbor  score  credit  missed  invalid  firsts  link      meshes
    ann        0.00    0.00    0.00     0.00       0  accepted  out of news until 13.020s, out of sport until 13.020s

    """
  expect_report("--invitations", input, stdout)
}

test "a former partner that's invited and refuses is still dismissed" with scenarios {
  input = """
    nodes ann,cat,bob
    topic news all
    link ann bob 20ms
    link cat bob 20ms
    set mesh-size 1
    set mesh-max 1
    set mesh-own 1
    set deadline 3s
    set gossip 0s
    at 0s disconnect cat
    at 2s lazy bob
    at 2100ms publish ann news
    at 2200ms disconnect bob
    at 3100ms reconnect cat,bob
    at 7s show ann
    run 7s
    """
  stdout = """
    3 nodes, 1 message, 7s

    Coverage
    topic  receivers  delivered  coverage  median  slowest
    news   lazy             1/1    100.0%  0.020s   0.020s
    news   offline          0/1      0.0%       -        -

    Coverage of honest receivers, by time of publishing: none

    Dismissals: 1 for missed duties
      time  node  dismissed  topic  reason         score  credit  missed  invalid  waits until
    6.000s  ann   bob        news   missed duties  -2.00    0.00   -2.00     0.00      16.000s

    Invitations and refusals
      time  node  decision  neighbor  topic  grounds
    0.000s  ann   invited   bob       news   score 0.00
    3.333s  cat   invited   bob       news   score 0.00
    4.000s  ann   invited   bob       news   score 0.00
    4.020s  bob   refused   ann       news   mesh full

    Neighbors of ann at 7s
    neighbor  score  credit  missed  invalid  firsts  link    meshes
    bob       -2.00    0.00   -2.00     0.00       0  dialed  out of news until 16.000s

    """
  expect_report("--invitations", input, stdout)
}

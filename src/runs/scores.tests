// Tests scores and the dismissals that they lead to, through the whole command.
import server/scenarios
import ../main { expect_report }

test "credit is capped, so a long good record doesn't pay for rubbish" with scenarios {
  input = """
    nodes ann,bob
    topic news all
    link ann bob 20ms
    set credit-cap 3
    set invalid-penalty 4
    at 2100ms publish bob news every 100ms until 2700ms
    at 2800ms faulty bob
    at 2800ms publish bob news
    at 3s show ann
    run 3s
    """
  stdout = """
    2 nodes, 8 messages, 3s

    Coverage
    topic  receivers  delivered  coverage  median  slowest
    news   honest           7/8     87.5%  0.020s   0.020s

    Coverage of honest receivers, by time of publishing
    from  coverage
      2s     87.5%  ###################################.....

    Dismissals: 1 for invalid messages
      time  node  dismissed  topic  reason            score  credit  missed  invalid  waits until
    3.000s  ann   bob        news   invalid messages  -0.95    2.85    0.00    -3.80      13.000s

    Neighbors of ann at 3s
    neighbor  score  credit  missed  invalid  firsts  link    meshes
    bob       -1.00    3.00    0.00    -4.00       7  dialed  in news

    """
  expect_report("", input, stdout)
}

test "if the two penalties are equal, the reason is invalid messages" with scenarios {
  input = """
    nodes ann,bob
    topic news all
    link ann bob 20ms
    set invalid-penalty 2
    set fade 0%
    at 2s faulty bob
    at 2100ms publish bob news
    at 2200ms lazy bob
    at 2300ms publish ann news
    run 4s
    """
  stdout = """
    2 nodes, 2 messages, 4s

    Coverage
    topic  receivers  delivered  coverage  median  slowest
    news   honest           0/1      0.0%       -        -
    news   lazy             1/1    100.0%  0.020s   0.020s

    Coverage of honest receivers, by time of publishing
    from  coverage
      2s      0.0%  ........................................

    Dismissals: 1 for invalid messages
      time  node  dismissed  topic  reason            score  credit  missed  invalid  waits until
    3.000s  ann   bob        news   invalid messages  -4.00    0.00   -2.00    -2.00      13.000s

    """
  expect_report("", input, stdout)
}

test "a negative score keeps a neighbor out after its wait, until the penalty has faded"
    with scenarios {
  input = """
    nodes ann,bob
    topic news all
    link ann bob 20ms
    set wait 2s
    set fade 70%
    at 2s faulty bob
    at 2100ms publish bob news every 1s
    at 2200ms honest bob
    run 12s
    """
  stdout = """
    2 nodes, 10 messages, 12s

    Coverage
    topic  receivers  delivered  coverage  median  slowest
    news   honest          1/10     10.0%  0.020s   0.020s

    Coverage of honest receivers, by time of publishing
    from  coverage
      2s      0.0%  ........................................
      3s      0.0%  ........................................
      4s      0.0%  ........................................
      5s      0.0%  ........................................
      6s      0.0%  ........................................
      7s      0.0%  ........................................
      8s      0.0%  ........................................
      9s      0.0%  ........................................
     10s      0.0%  ........................................
     11s    100.0%  ########################################

    Dismissals: 1 for invalid messages
      time  node  dismissed  topic  reason            score  credit  missed  invalid  waits until
    3.000s  ann   bob        news   invalid messages  -6.00    0.00    0.00    -6.00       5.000s

    Invitations and refusals
       time  node  decision  neighbor  topic  grounds
     0.000s  ann   invited   bob       news   score 0.00
     5.500s  bob   invited   ann       news   score 0.00
     5.520s  ann   refused   bob       news   negative score
     8.500s  bob   invited   ann       news   score 0.00
     8.520s  ann   refused   bob       news   negative score
    11.000s  ann   invited   bob       news   score 0.00

    """
  expect_report("--invitations", input, stdout)
}

test "a peer that dropped its copy while lazy can be charged for it after turning honest"
    with scenarios {
  input = """
    nodes p,s,b,c
    topic t all
    link p,c s,b 20ms
    at 2s slow s 20s
    at 2s lazy b
    at 2100ms publish p t
    at 3s honest b
    run 25s
    """
  stdout = """
    4 nodes, 1 message, 25s

    Coverage
    topic  receivers  delivered  coverage   median  slowest
    t      honest           1/1    100.0%  20.040s  20.040s
    t      lazy             1/1    100.0%   0.020s   0.020s
    t      slow             1/1    100.0%   0.020s   0.020s

    Coverage of honest receivers, by time of publishing
    from  coverage
      2s    100.0%  ########################################

    Dismissals: 3 for missed duties
       time  node  dismissed  topic  reason         score  credit  missed  invalid  waits until
     3.000s  p     s          t      missed duties  -2.00    0.00   -2.00     0.00      13.000s
     3.000s  p     b          t      missed duties  -2.00    0.00   -2.00     0.00      13.000s
    22.750s  c     b          t      missed duties  -2.00    0.00   -2.00     0.00      32.750s

    """
  expect_report("", input, stdout)
}

test "a hub dismisses a bad client from each of that client's topics" with scenarios {
  input = """
    nodes hub,n1,n2,n3
    link n1,n2,n3 hub 20ms
    topic t1 hub,n1
    topic t2 hub,n2
    topic t3 hub,n3
    topic t4 hub,n2,n3
    at 2s faulty n2
    at 2100ms publish n2 t2
    at 4s publish hub t1
    at 4s publish hub t2
    at 4s publish hub t3
    at 4s publish hub t4
    at 5s show hub
    run 5s
    """
  stdout = """
    4 nodes, 5 messages, 5s

    Coverage
    topic  receivers  delivered  coverage  median  slowest
    t1     honest           1/1    100.0%  0.020s   0.020s
    t2     honest           0/1      0.0%       -        -
    t2     faulty           0/1      0.0%       -        -
    t3     honest           1/1    100.0%  0.020s   0.020s
    t4     honest           1/1    100.0%  0.020s   0.020s
    t4     faulty           0/1      0.0%       -        -

    Coverage of honest receivers, by time of publishing
    from  coverage
      2s      0.0%  ........................................
      4s    100.0%  ########################################

    Dismissals: 2 for invalid messages
      time  node  dismissed  topic  reason             score  credit  missed  invalid  waits until
    3.000s  hub   n2         t2     invalid messages  -19.00    0.00    0.00   -19.00      13.000s
    3.000s  hub   n2         t4     invalid messages  -19.00    0.00    0.00   -19.00      13.000s

    Neighbors of hub at 5s
    neighbor   score  credit  missed  invalid  firsts  link      meshes
    n1          0.00    0.00    0.00     0.00       0  accepted  in t1
    n2        -18.05    0.00    0.00   -18.05       0  accepted  out of t2 until 13.000s, out of t4 until 13.000s
    n3          0.00    0.00    0.00     0.00       0  accepted  in t3, in t4

    """
  expect_report("", input, stdout)
}

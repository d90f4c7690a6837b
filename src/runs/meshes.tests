// Tests how meshes form and carry messages, through the whole command.
import server/scenarios
import ../main { expect_report }

test "a message at 0s reaches nobody, and a long run's timeline has longer periods" with scenarios {
  input = """
    nodes ann,bob
    topic news all
    link ann bob 20ms
    at 0s publish ann news every 2s until 8s
    run 60s
    """
  stdout = """
    2 nodes, 5 messages, 60s

    Coverage
    topic  receivers  delivered  coverage  median  slowest
    news   honest           4/5     80.0%  0.020s   0.020s

    Coverage of honest receivers, by time of publishing
    from  coverage
      0s     50.0%  ####################....................
      3s    100.0%  ########################################
      6s    100.0%  ########################################

    Dismissals: none

    """
  expect_report("", input, stdout)
}

test "a node trims a partner that dialed in, to keep a place for one that it dialed"
    with scenarios {
  input = """
    set mesh-size 1
    set mesh-max 1
    set mesh-own 1
    nodes bob,hub,ann
    topic news all
    link bob hub 20ms
    link hub ann 30ms
    at 2s publish hub news
    at 3s show hub,bob
    run 3s
    """
  stdout = """
    3 nodes, 1 message, 3s

    Coverage
    topic  receivers  delivered  coverage  median  slowest
    news   honest           1/2     50.0%  0.030s   0.030s

    Coverage of honest receivers, by time of publishing
    from  coverage
      2s     50.0%  ####################....................

    Dismissals: 1 for overcrowding
      time  node  dismissed  topic  reason        score  credit  missed  invalid  waits until
    0.333s  hub   bob        news   overcrowding   0.00    0.00    0.00     0.00      10.333s

    Invitations and refusals
      time  node  decision  neighbor  topic  grounds
    0.000s  bob   invited   hub       news   score 0.00
    0.333s  hub   invited   ann       news   score 0.00

    Neighbors of hub at 3s
    neighbor  score  credit  missed  invalid  firsts  link      meshes
    bob        0.00    0.00    0.00     0.00       0  accepted  out of news until 10.333s
    ann        0.00    0.00    0.00     0.00       0  dialed    in news

    Neighbors of bob at 3s
    neighbor  score  credit  missed  invalid  firsts  link    meshes
    hub        0.00    0.00    0.00     0.00       0  dialed  out of news until 10.353s

    """
  expect_report("--invitations", input, stdout)
}

test "a message goes to partners in the order of their links, whichever joined first"
    with scenarios {
  input = """
    nodes p,x,y,z
    topic t all
    link p y,x 20ms
    link z x,y 20ms
    link x y 20ms
    link p z 200ms
    at 0s cut p y
    at 2s restore p y
    at 4100ms publish p t every 100ms until 4500ms
    at 5s show z
    run 5s
    """
  stdout = """
    4 nodes, 5 messages, 5s

    Coverage
    topic  receivers  delivered  coverage  median  slowest
    t      honest         15/15    100.0%  0.020s   0.040s

    Coverage of honest receivers, by time of publishing
    from  coverage
      4s    100.0%  ########################################

    Dismissals: none

    Neighbors of z at 5s
    neighbor  score  credit  missed  invalid  firsts  link      meshes
    p          0.00    0.00    0.00     0.00       0  accepted  in t
    x          0.00    0.00    0.00     0.00       0  dialed    in t
    y          4.75    4.75    0.00     0.00       5  dialed    in t

    """
  expect_report("", input, stdout)
}

test "separate pairs keep to their own topics, whatever the order that those were declared in"
    with scenarios {
  input = """
    nodes a1,a2,a3,b1,b2,b3
    link a1 b1 10ms
    link a2 b2 20ms
    link a3 b3 30ms
    link b1 b2 5ms
    topic t3 b3,a3
    topic t1 a1,b1
    topic t2 a2,b2
    at 2s publish a1 t1
    at 2s publish a2 t2
    at 2s publish a3 t3
    at 3s show b1
    run 3s
    """
  stdout = """
    6 nodes, 3 messages, 3s

    Coverage
    topic  receivers  delivered  coverage  median  slowest
    t3     honest           1/1    100.0%  0.030s   0.030s
    t1     honest           1/1    100.0%  0.010s   0.010s
    t2     honest           1/1    100.0%  0.020s   0.020s

    Coverage of honest receivers, by time of publishing
    from  coverage
      2s    100.0%  ########################################

    Dismissals: none

    Invitations and refusals
      time  node  decision  neighbor  topic  grounds
    0.000s  a1    invited   b1        t1     score 0.00
    0.166s  a2    invited   b2        t2     score 0.00
    0.333s  a3    invited   b3        t3     score 0.00

    Neighbors of b1 at 3s
    neighbor  score  credit  missed  invalid  firsts  link      meshes
    a1         0.95    0.95    0.00     0.00       1  accepted  in t1
    b2         0.00    0.00    0.00     0.00       0  dialed    -

    """
  expect_report("--invitations", input, stdout)
}

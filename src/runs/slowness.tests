// Tests slow nodes, through the whole command.
import server/scenarios
import ../main { expect_report }

test "a slow partner's receipt counts up to the deadline, and not after it" with scenarios {
  input = """
    nodes ann,bob,cat,dan
    topic news ann,bob
    topic sport cat,dan
    link ann bob 20ms
    link cat dan 20ms
    at 2s slow bob 460ms
    at 2s slow dan 461ms
    at 2100ms publish ann news
    at 2100ms publish cat sport
    run 4s
    """
  stdout = """
    4 nodes, 2 messages, 4s

    Coverage
    topic  receivers  delivered  coverage  median  slowest
    news   slow             1/1    100.0%  0.020s   0.020s
    sport  slow             1/1    100.0%  0.020s   0.020s

    Coverage of honest receivers, by time of publishing: none

    Dismissals: 1 for missed duties
      time  node  dismissed  topic  reason         score  credit  missed  invalid  waits until
    3.500s  cat   dan        sport  missed duties  -2.00    0.00   -2.00     0.00      13.500s

    """
  expect_report("", input, stdout)
}

test "a slow node that turns honest sends what it holds at once, and is quick from then on"
    with scenarios {
  input = """
    nodes ann,bob
    topic news all
    link ann bob 20ms
    at 2s slow ann 1h
    at 3s publish ann news every 1s
    at 4500ms honest ann
    run 6s
    """
  stdout = """
    2 nodes, 4 messages, 6s

    Coverage
    topic  receivers  delivered  coverage  median  slowest
    news   honest           4/4    100.0%  0.020s   1.520s

    Coverage of honest receivers, by time of publishing
    from  coverage
      3s    100.0%  ########################################
      4s    100.0%  ########################################
      5s    100.0%  ########################################
      6s    100.0%  ########################################

    Dismissals: none

    """
  expect_report("", input, stdout)
}

test "a copy that leaves sooner than planned has its deadline sooner too" with scenarios {
  input = """
    nodes ann,bob
    topic news all
    link ann bob 20ms
    at 2s lazy bob
    at 2s slow ann 1h
    at 3s publish ann news
    at 4s slow ann 1s
    run 8s
    """
  stdout = """
    2 nodes, 1 message, 8s

    Coverage
    topic  receivers  delivered  coverage  median  slowest
    news   lazy             1/1    100.0%  2.020s   2.020s

    Coverage of honest receivers, by time of publishing: none

    Dismissals: 1 for missed duties
      time  node  dismissed  topic  reason         score  credit  missed  invalid  waits until
    6.000s  ann   bob        news   missed duties  -2.00    0.00   -2.00     0.00      16.000s

    """
  expect_report("", input, stdout)
}

// What the processes send, and in what order.
import server/scenarios
import /src/main { output_of }

test "--messages lists what was sent" with scenarios {
  input = """
    process a priority 5
    process b priority 1
    at 0 request r a -> b
    at 50 link a -> b loss 100%
    at 60 cancel r
    """
  expected = """
    Messages

       0  a to b, arrives at 5
            lend 5, issued at 0: a -[r]-> b
      60  a to b, lost
            withdraw: request r ended at 60

    Seed 1: 2 messages sent, 1 lost. 0 loans expired on the way.

    """
  expect output_of("--messages -", input).ends_with(expected)
}

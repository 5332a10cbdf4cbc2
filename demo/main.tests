import system { FakeLog, FakeStdout }

test "the demo prints its slice and how to load it" {
  var stdout = FakeStdout.new()
  code = with Console = edit stdout, Log = FakeLog.new() { main() }
  expect code == 0
  expect stdout.out.utf8_lossy() == """
    Records:
      order 1: a seed
      customer 1: required by order 1 (customer_id)
      address 1: required by customer 1 (address_id)
      order 3: optional for customer 1 (last_order_id)
      order 2: one of the orders of customer 1
    Seeds that didn't fit:
      ledger 12 needs 12 records (12 new, with room for 5)
    To load:
      together: insert customer 1 without last_order_id; insert address 1
      insert order 3 without coupon_id
      insert order 1 without coupon_id
      insert order 2 without coupon_id
      update customer 1: set last_order_id to order 3

    """
}

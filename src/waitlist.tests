type Few = Int where 0 <= it <= 5

test "vans and subscribers alternate, and each in the order that they came" (
  vans: Few,
  subscribers: Few,
) {
  var waiting = Waiting()
  for i in 0..vans { waiting.join(i, is_subscriber: false) }
  for i in 0..subscribers { waiting.join(10 + i, is_subscriber: true) }
  for i in reverse 0..subscribers { waiting.join(10 + i, is_subscriber: true) }

  // Each goes to the back as soon as it has gone, so neither list ever empties.
  var order = List<ClientId>()
  while order.size < 20 {
    client = waiting.next() else break
    order.push(client)
    waiting.leave(client)
    waiting.join(client, is_subscriber: client >= 10)
  }

  expect order.is_empty() == (vans + subscribers == 0)
  for i, client in order.filter(client => client < 10) { expect client == i % vans }
  for i, client in order.filter(client => client >= 10) { expect client == 10 + i % subscribers }
  if vans > 0 and subscribers > 0 {
    for i, client in order { expect (client >= 10) == (i % 2 == 0) }
  }
}

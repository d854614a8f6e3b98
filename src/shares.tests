fn local(size: Size) -> Member { Member { group: :serving(:local), size } }
fn remote(size: Size) -> Member { Member { group: :serving(:remote), size } }
fn local_draining(size: Size) -> Member { Member { group: :draining(:local), size } }
fn remote_draining(size: Size) -> Member { Member { group: :draining(:remote), size } }

fn weights(total: Weight, demand: Int, take members: List<Member>) -> List<Int> {
  share_out(edit members, Traffic { total, demand })
  members.map(member => Int(member.weight))
}

test "the local zone shares everything by capacity while it meets the demand" {
  expect weights(1000, 400, [local(100), remote(900), local(300)]) == [250, 0, 750]
}

test "the other zones share the excess by capacity" {
  expect weights(1000, 400, [local(100), remote(100), remote(400), local(0)]) == [250, 150, 600, 0]
}

test "what rounding leaves goes to those who lost the most, and the first of a tie" {
  expect weights(100, 1, [local(1), local(1), local(1)]) == [34, 33, 33]
  expect weights(1, 1, [local(2), local(5), local(1)]) == [0, 1, 0]
}

test "the largest numbers don't overflow" {
  large = 100_000_000_000
  expect weights(1_000_000_000, 2 * large, [local(large), remote(large)])
    == [500_000_000, 500_000_000]
}

test "a draining server keeps its limit, and the others share the rest" {
  expect weights(1000, 100, [local_draining(400), local(100), local(200)]) == [400, 200, 400]
}

test "what a local server holds as it drains isn't spilled yet" {
  expect weights(1000, 200, [local_draining(400), local(100), remote(500)]) == [400, 500, 100]
  expect weights(1000, 200, [local_draining(700), local(100), remote(500)]) == [700, 300, 0]
}

test "a remote server that's draining keeps no more than is spilled" {
  expect weights(1000, 100, [local(100), remote_draining(300), remote(500)]) == [1000, 0, 0]
  expect weights(1000, 100, [local(80), remote_draining(300), remote(500)]) == [800, 200, 0]
  expect weights(1000, 100, [local(50), remote_draining(300), remote(500)]) == [500, 300, 200]
}

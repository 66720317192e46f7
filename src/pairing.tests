import ./helpers/swaps { holga, olympus, pentax }

fn offer(user_id: Str, wish: Wish, cameras: List<Camera>) -> Offer {
  Offer { user_id, wish, cameras }
}

fn outcome(queue: [Offer], newcomer: Offer) -> Text {
  found = find_pairing(queue, newcomer) else return "nobody"
  second = found.second else return "half a pairing"
  "{found.first.user_id} then {second.user_id}, {found.size.label} at {found.speed}"
}

fn with_wishes(ann: Wish, bo: Wish) -> Text {
  outcome([offer("ann", ann, [pentax])], offer("bo", bo, [pentax]))
}

fn with_cameras(ann: List<Camera>, bo: List<Camera>) -> Text {
  outcome([offer("ann", :first, ann)], offer("bo", :second, bo))
}

test "a pairing needs someone for each turn, and a tie goes to the one who waited" {
  expect with_wishes(each(:first, :either), each(:second, :either)) == "ann then bo, 35mm at 400"
  expect with_wishes(:second, each(:first, :either)) == "bo then ann, 35mm at 400"
  expect with_wishes(:either, :first) == "bo then ann, 35mm at 400"
  expect with_wishes(:first, :first) == "nobody"
  expect with_wishes(:second, :second) == "nobody"
}

test "a pairing needs a size and a speed that both cameras accept" {
  expect with_cameras([pentax], [holga]) == "nobody"
  expect with_cameras([olympus], [Camera { ..pentax, slowest: 400 }]) == "nobody"
  expect with_cameras([olympus], [Camera { ..pentax, fastest: 50 }]) == "ann then bo, 35mm at 50"
}

test "the speed is the shared one that's nearest 400" {
  expect with_cameras([pentax], [olympus]) == "ann then bo, 35mm at 200"
  expect with_cameras([pentax], [Camera { ..pentax, slowest: 800 }]) == "ann then bo, 35mm at 800"
}

test "the size and the speed have to come from the same camera" {
  fast = Camera { ..pentax, slowest: 400 }
  expect with_cameras([olympus, holga], [fast]) == "nobody"
  expect with_cameras([olympus, holga], [fast, holga]) == "ann then bo, 120 at 400"
}

test "the first in the queue who suits is chosen, and nobody pairs with themselves" {
  queue = [
    offer("ann", :first, [holga]),
    offer("bo", :first, [olympus]),
    offer("cy", :first, [pentax]),
  ]
  expect outcome(queue, offer("di", :either, [pentax])) == "bo then di, 35mm at 200"
  expect outcome(queue, offer("ann", :either, [holga])) == "nobody"
  expect outcome(queue, offer("di", :either, [])) == "nobody"
  expect outcome([], offer("di", :either, [pentax])) == "nobody"
}

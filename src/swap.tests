import ./samples { give, small_game }

// Farm 0 gives strip 3 to farm 2, which gives strip 2 to farm 1, which gives strip 5 to farm 0.
fn ring() -> Terms {
  Terms { moves: [give(3, 0, 2), give(2, 2, 1), give(5, 1, 0)], rents: [pay(0, 2, 40)] }
}

fn pay(payer: FarmId, payee: FarmId, amount: Int) -> Rent { Rent { payer, payee, amount } }

fn propose(proposer: FarmId, take moves: List<Move>, take owed: List<Rent> = []) -> Swap {
  Swap.propose(proposer, Terms { moves, rents: owed }, small_game())
}

test "a ring of three happens at the last consent, and only once" {
  var game = small_game(), offer = Swap.propose(0, ring(), small_game())
  for farm in [0, 1, 1] { offer.consent(farm, edit game) }
  expect offer.status is :open and game == small_game()

  offer.consent(2, edit game)
  expect offer.consent(2, edit game) fails :not_open(:agreed)
  expect game.leases.tenants == [0, 1, 1, 2, 0, 0, 0]
  expect game.rent_roll.net == [-40, 0, 40]
}

test "a farm that only pays or receives rent has to consent too" {
  var game = small_game(), offer = propose(0, [give(3, 0, 2)], [each(pay(1, 0, 5), pay(0, 1, 5))])
  offer.consent(2, edit game)
  expect offer.status is :open
  offer.consent(1, edit game)
  expect offer.status is :agreed
}

test "a consent that names rents counts only if they're the swap's" {
  var game = small_game(), offer = Swap.propose(0, ring(), small_game())
  other: Rents = each([], [pay(0, 2, 41)], [pay(2, 0, 40)], [pay(0, 2, 40), pay(1, 2, 1)])
  expect offer.consent(1, edit game, seen: other) fails :rents_changed
  expect offer.consents == [0]

  offer.consent(1, edit game, seen: ring().rents)
  expect offer.consents == [0, 1]
}

test "a party can back out after consenting" {
  var game = small_game(), offer = Swap.propose(0, ring(), small_game())
  offer.consent(1, edit game)
  offer.decline(1)
  expect offer.consent(2, edit game) fails :not_open(:declined)
}

test "a bystander can't propose, consent or decline" {
  var game = small_game(), offer = propose(0, [give(3, 0, 2)])
  expect propose(1, [give(3, 0, 2)]) fails :not_a_party
  expect offer.consent(1, edit game) fails :not_a_party
  expect offer.decline(1) fails :not_a_party
}

test "terms that can't be carried out aren't proposed" {
  expect propose(0, [], [pay(0, 1, 5)]) fails :no_moves
  expect propose(0, [give(3, 0, 1), give(3, 0, 2)]) fails :strip_named_twice
  expect propose(0, [give(3, 0, 0)]) fails :same_farm
  expect propose(0, [give(3, 0, 1)], [pay(1, 1, 5)]) fails :same_farm
  expect propose(0, [give(3, 0, 3)]) fails :no_such_farm(3)
  expect propose(0, [give(3, 0, 1)], [pay(9, 1, 5)]) fails :no_such_farm(9)
  expect propose(0, [give(7, 0, 1)]) fails :no_such_strip(7)
  expect propose(0, [give(2, 0, 1)]) fails :not_tenant(Move { strip: 2, .. })
  expect propose(0, [give(0, 0, 2)]) fails :no_way_in([4, 6])
}

test "two swaps that are each safe can't together strand a strip" {
  var game = small_game()
  var takes_back_strip = propose(0, [give(5, 1, 0)])
  var gives_up_column = propose(0, [give(0, 0, 2), give(4, 0, 2), give(6, 0, 2)])
  gives_up_column.consent(2, edit game)
  expect takes_back_strip.consent(1, edit game) fails :no_way_in([5])
}

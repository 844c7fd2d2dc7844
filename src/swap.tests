import ./samples { give, pay, small_game }

// Farm 0 gives strip 3 to farm 2, which gives strip 2 to farm 1, which gives strip 5 to farm 0.
fn ring() -> Terms {
  Terms { moves: [give(3, 0, 2), give(2, 2, 1), give(5, 1, 0)], rents: [pay(0, 2, 40)] }
}

fn propose(proposer: FarmId, take moves: List<Move>, take owed: List<Rent> = []) -> Swap {
  Swap.propose(proposer, Terms { moves, rents: owed }, small_game())
}

test "a ring of three happens at the last consent, and only once" {
  var game = small_game(), offer = Swap.propose(0, ring(), small_game())
  for farm in [0, 1, 1] { offer.consent(farm, edit game) }
  expect offer.status is :open and game == small_game()

  offer.consent(2, edit game)
  expect offer.consent(2, edit game) fails :not_open(:agreed)
  expect game.leases.tenants == [0, 1, 1, 2, 0, 0, 0]
  expect game.rent_roll.net == [-40, 0, 40]
}

test "a farm that only pays or receives rent has to consent too" {
  var game = small_game(), offer = propose(0, [give(3, 0, 2)], [each(pay(1, 0, 5), pay(0, 1, 5))])
  offer.consent(2, edit game)
  expect offer.status is :open
  offer.consent(1, edit game)
  expect offer.status is :agreed
}

test "a consent that names rents counts only if they're the swap's" {
  var game = small_game(), offer = Swap.propose(0, ring(), small_game())
  other: Rents = each([], [pay(0, 2, 41)], [pay(2, 0, 40)], [pay(0, 2, 40), pay(1, 2, 1)])
  expect offer.consent(1, edit game, seen: other) fails :rents_changed
  expect offer.consents == [0]

  offer.consent(1, edit game, seen: ring().rents)
  expect offer.consents == [0, 1]
}

test "a party can back out after consenting" {
  var game = small_game(), offer = Swap.propose(0, ring(), small_game())
  offer.consent(1, edit game)
  offer.decline(1)
  expect offer.consent(2, edit game) fails :not_open(:declined)
}

test "a bystander can't propose, consent or decline" {
  var game = small_game(), offer = propose(0, [give(3, 0, 2)])
  expect propose(1, [give(3, 0, 2)]) fails :not_a_party
  expect offer.consent(1, edit game) fails :not_a_party
  expect offer.decline(1) fails :not_a_party
}

test "terms that can't be carried out aren't proposed" {
  expect propose(0, [], [pay(0, 1, 5)]) fails :no_moves
  expect propose(0, [give(3, 0, 1), give(3, 0, 2)]) fails :strip_named_twice
  expect propose(0, [give(3, 0, 0)]) fails :same_farm
  expect propose(0, [give(3, 0, 1)], [pay(1, 1, 5)]) fails :same_farm
  expect propose(0, [give(3, 0, 3)]) fails :no_such_farm(3)
  expect propose(0, [give(3, 0, 1)], [pay(9, 1, 5)]) fails :no_such_farm(9)
  expect propose(0, [give(7, 0, 1)]) fails :no_such_strip(7)
  expect propose(0, [give(2, 0, 1)]) fails :not_tenant(Move { strip: 2, .. })
  expect propose(0, [give(0, 0, 2)]) fails :no_way_in([4, 6])
}

test "two swaps that are each safe can't together strand a strip" {
  var game = small_game()
  var takes_back_strip = propose(0, [give(5, 1, 0)])
  var gives_up_column = propose(0, [give(0, 0, 2), give(4, 0, 2), give(6, 0, 2)])
  gives_up_column.consent(2, edit game)
  expect takes_back_strip.consent(1, edit game) fails :no_way_in([5])
}

// ## Changing the rent

test "a change of rent has to be consented to afresh, and by naming it" {
  var game = small_game(), offer = Swap.propose(0, ring(), small_game())
  offer.consent(1, edit game)
  new_rents: Rents = each([], [pay(0, 2, 39)], [pay(1, 0, 900)])
  offer.change_rents(0, new_rents, game)
  expect offer.terms == Terms { moves: ring().moves, rents: new_rents } and offer.consents == [0]
  expect offer.consent(2, edit game) fails :rents_changed
  expect offer.consent(2, edit game, seen: ring().rents) fails :rents_changed

  offer.consent(2, edit game, seen: new_rents)
  expect offer.status is :open and game == small_game()
  offer.consent(1, edit game, seen: new_rents)
  expect offer.status is :agreed and game.rent_roll == small_game().rent_roll.after(new_rents)
}

test "going back to the first rent brings back no consent, and it still has to be named" {
  var game = small_game(), offer = Swap.propose(0, ring(), small_game())
  offer.consent(1, edit game)
  offer.change_rents(0, [], game)
  offer.change_rents(0, ring().rents, game)
  expect offer.consents == [0]
  expect offer.consent(1, edit game) fails :rents_changed
}

test "sending a swap's own rents changes nothing" {
  var game = small_game(), offer = Swap.propose(0, ring(), small_game())
  offer.consent(1, edit game)
  offer.change_rents(0, ring().rents, game)
  offer.consent(2, edit game)
  expect offer.status is :agreed
}

test "only the proposer changes the rent, and only while the swap is open" {
  var game = small_game(), offer = propose(0, [give(3, 0, 2)])
  expect offer.change_rents(each(1, 2), [pay(0, 2, 5)], game) fails :not_proposer
  match each(Status.agreed, Status.declined, Status.lapsed) {
    :agreed => offer.consent(2, edit game)
    :declined => offer.decline(2)
    else => offer.lapse()
  }

  expect offer.change_rents(0, [pay(0, 2, 5)], game) fails :not_open(_)
}

test "new rents can't bring a farm in or leave one out, even the proposer" {
  var two_farms = propose(0, [give(3, 0, 2)])
  expect two_farms.change_rents(0, [pay(1, 0, 5)], small_game()) fails :parties_changed

  // Farm 1 is in this swap only for its rent.
  proposer = each(0, 1)
  var three_farms = propose(proposer, [give(3, 0, 2)], [pay(1, 0, 5)])
  expect three_farms.change_rents(proposer, [pay(2, 0, 5)], small_game()) fails :parties_changed
  three_farms.change_rents(proposer, [pay(2, 1, 5)], small_game())
}

test "new rents are checked with their moves, against the game as it is now" {
  var game = small_game(), offer = propose(0, [give(5, 1, 0)])
  expect offer.change_rents(0, [pay(1, 1, 5)], game) fails :same_farm
  expect offer.change_rents(0, [pay(3, 0, 5)], game) fails :no_such_farm(3)

  var gives_up_column = propose(0, [give(0, 0, 2), give(4, 0, 2), give(6, 0, 2)])
  gives_up_column.consent(2, edit game)
  expect offer.change_rents(0, [pay(0, 1, 5)], game) fails :no_way_in([5])
}

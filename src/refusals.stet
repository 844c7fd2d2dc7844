// What a caller is told when a swap, a forecast or a request for suggestions is refused.
import error
import ./swap { Refusal }

pub fn explain(refusal: Refusal) -> error.Error {
  match refusal {
    :game_over => error.conflict("The last season has ended.", code: "game_over")
    :no_moves => error.bad_request("A swap has to move a strip.", code: "no_moves")
    :strip_named_twice =>
      error.bad_request("A strip can move only once in a swap.", code: "strip_named_twice")
    :same_farm => error.bad_request("A farm can't deal with itself.", code: "same_farm")
    :no_such_farm(farm) => error.bad_request("There's no farm {farm}.", code: "no_such_farm")
    :no_such_strip(strip) => error.bad_request("There's no strip {strip}.", code: "no_such_strip")
    :not_tenant(move) =>
      error.conflict("Farm {move.from} doesn't hold strip {move.strip}.", code: "not_tenant")
    :no_way_in(strips) => {
      var message: error.Sentence = "These strips would have no way in:"
      for strip in strips { message = "{message} {strip}" }
      error.conflict(message, code: "no_way_in")
    }
    :not_a_party => error.forbidden("Your farm isn't in this swap.", code: "not_a_party")
    :not_open(status) => error.conflict("This swap is already {status}.", code: "not_open")
    :rents_changed => error.conflict(
      "Read the swap again, and send its `rents` with your consent.",
      code: "rents_changed",
    )
    :not_proposer => error.forbidden(
      "Only the farm that proposed a swap can change its rent.",
      code: "not_proposer",
    )
    :parties_changed => error.bad_request(
      "The rents can't change which farms are in a swap.",
      code: "parties_changed",
    )
  }
}

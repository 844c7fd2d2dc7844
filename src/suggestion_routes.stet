// The route that suggests swaps, and how its options are read.
import error
import json { Json }
import server/http { Request, SignedIn }
import server/verbs { Verbs }
import ./access
import ./refusals { explain }
import ./state { database, without_deleted_players }
import ./suggestions { Suggestion }
import ./valley { FarmId, StripId }

pub fn add_routes(edit router: http.Router<Text>) {
  router.read("GET /games/:id/suggestions", suggest)
}

// A `suggestions.Wanted` as it's sent, with `keep` still to be read.
data SuggestionQuery {
  farm: FarmId? = none,
  keep: Text = "",
  together: Bool = false,
  limit: suggestions.Limit = suggestions.default_limit,
}

// This refuses a blank `farm=`, which would otherwise count as left out and ask for every farm.
SuggestionQuery is http.Query { null_is_none = false }

data Suggestions is Json { suggestions: List<Suggestion> }

// The options are read late, so that an outsider gets 404 whatever they are.
fn suggest(
  caller: SignedIn<Text>,
  request: Request,
  id: Str,
  sent: http.Later<SuggestionQuery>,
) -> Suggestions {
  accounts = database.members()
  database.read(request, state => {
    game = without_deleted_players(access.viewer_for(state, caller, id).game, accounts.value)
    SuggestionQuery { farm, keep, together, limit } = sent.read()
    wanted = suggestions.Wanted { farm, keep: read_strips(keep), together, limit }
    found = suggestions.suggest(game, wanted) catch refusal { fail explain(refusal) }
    Suggestions { suggestions: found }
  })
}

// Reads a list such as "4,17".
fn read_strips(text: Str) -> List<StripId> {
  if text.is_empty() { return [] }
  text.split(',').map(number => {
    read_strip(number) else fail error.bad_request("`keep` has to be a list such as 4,17.")
  })
}

fn read_strip(number: Str) -> StripId? { StripId.of(try number.to_int()) }

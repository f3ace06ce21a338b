// The routes by which a performer flags a repair, and withdraws the flag.
import error
import json { Json }
import server/http { Request, Response, SignedIn }
import server/verbs { Verbs }
import ./access
import ./state { database, Flag, Reason }
import ./whole_take

pub fn add_routes(edit router: http.Router<Text>) {
  router.with(whole_take.options, group => {
    group.write("PUT /takes/:id/repairs/:number/flag", flag)
  })

  router.write("DELETE /takes/:id/repairs/:number/flag", withdraw_flag)
}

data NewFlag is Json { reason: Reason = "" }

fn flag(caller: SignedIn<Text>, request: Request, id: Str, number: Size, new: NewFlag) -> Response {
  // A number always means the same repair, and a take may have many, so they're read where other
  // writers needn't wait for them.
  labels = whole_take.in_turn_if_visible(caller, id, () => database.read(request, state => {
    _ = access.find_take(state, caller, id)
    error.found(state.listing_of(id).labels_of(number))
  }))

  database.write(request, caller, (state, tx) => {
    staged = access.find_take(state, caller, id)
    if not state.has_repair(id, staged, number) { fail error.not_found() }  // It was taken back.
    if not access.wears_any(staged, tx.user_id, labels) {
      fail error.forbidden("this repair changes none of your markers", code: "not_yours")
    }

    state.check_still_open(id)
    member = tx.members.get(tx.user_id) else panic("the caller is a member")
    state.flags.put((id, number, tx.user_id), Flag { performer: member.name, reason: new.reason })
    http.empty(204)
  })
}

fn withdraw_flag(caller: SignedIn<Text>, request: Request, id: Str, number: Size) -> Response {
  database.write(request, caller, (state, tx) => {
    staged = access.find_take(state, caller, id)
    has_flagged = staged.performer_ids.has(tx.user_id) and state.flags.has((id, number, tx.user_id))
    if not has_flagged { fail error.not_found() }
    state.check_still_open(id)
    state.flags.remove((id, number, tx.user_id))
    http.empty(204)
  })
}

// Signing up, logging in and out, and giving members their roles.
import error
import json { Json }
import server/http { Anyone, NoLimit, Request, Response, SignedIn }
import server/members
import server/verbs { Verbs }
import ./access { Role, Supervisor }
import ./state { database }

pub fn add_routes(edit router: http.Router<Text>) {
  router.write("POST /logout", log_out)
  router.write("PUT /members/:name/role", set_role)

  // These hash a password, so they get a longer time limit.
  router.with(members.slow, group => {
    group.write("POST /join", join)
    group.write("POST /login", log_in)
  })
}

// server/members limits the rate of these two itself.
fn join(_: Anyone<NoLimit>, request: Request) -> Response {
  members.sign_up_by_name(request, database)
}

fn log_in(_: Anyone<NoLimit>, request: Request) -> Response {
  members.log_in_by_name(request, database)
}

fn log_out(caller: SignedIn<Text>, request: Request) -> Response {
  members.log_out(request, caller, database)
}

data NewRole is Json { role: Role }

// A supervisor can't change their own role, so the studio always has one.
fn set_role(supervisor: Supervisor, request: Request, name: Str, new: NewRole) -> Response {
  database.write(request, supervisor.caller, (_, tx) => {
    member = error.found(tx.members.by_name(name))
    if member.id == tx.user_id {
      fail error.conflict("only another supervisor can change your role", code: "own_role")
    }

    members.set_role(edit tx, member.id, new.role.rank, members.allowed_by_app(), database)
    tx.withhold_stored_responses(member.id)
    http.empty(204)
  })
}

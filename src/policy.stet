// The risk that the manager accepts, and how much history they want before it's relied on.
import json { Json }
import server/http { Request, Response }
import server/verbs { Verbs }
import ./accounts { Employee, Manager }
import ./risk { Chance }
import ./state { database, Policy }
import ./turnout { MinHistory }

pub fn add_routes(edit router: http.Router<Text>) {
  router.read("GET /policy", show)
  router.write("PATCH /policy", change)
}

data PolicyView is Json { max_risk: Chance, min_history: MinHistory }

fn view(policy: Policy) -> PolicyView {
  PolicyView { max_risk: policy.max_risk, min_history: policy.min_history }
}

fn show(_: Employee) -> PolicyView { view(database.state().policy) }

fn change(manager: Manager, request: Request, patch: http.Patch<PolicyView>) -> Response {
  database.write(request, manager, (state, _) => {
    wanted = patch.applied_to(view(state.policy))
    state.policy = Policy { max_risk: wanted.max_risk, min_history: wanted.min_history }
    http.json_of(200, view(state.policy))
  })
}

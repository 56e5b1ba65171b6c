// Who works at the gym. Nobody joins by themselves: the manager's account comes from the server's
// settings, and the manager adds the staff.
import json { Json }
import server/account
import server/http { Anyone, Created, NoLimit, Reply, Request, Response, SignedIn }
import server/members
import server/verbs { Verbs }
import ./state { database, manager_role }

// Anyone who can sign in works at the gym.
pub type Employee = SignedIn<Text>

// The library's name for a caller with a higher role is `Staff`. At the gym, that's the manager.
pub type Manager = http.Staff<Text>

// Adds the manager that the settings name, unless that name has been used. They outrank everyone,
// so they can remove a manager who has left, who can't remove them.
pub fn add_manager_from_settings() {
  highest = database.members().list().items.map(member => member.role).max() else 0
  role = max(highest + 1, manager_role)
  members.add_admin_from_env("MANAGER_NAME", "MANAGER_PASSWORD", database, role)
}

pub fn add_routes(edit router: http.Router<Text>) {
  router.write("POST /logout", log_out)
  router.read("GET /staff", list_staff)
  router.write("DELETE /staff/:id", remove_staff)

  // Hashing a password needs a longer time limit.
  router.with(members.slow, group => {
    group.write("POST /login", log_in)
    group.write("POST /password", change_password)
    group.write("POST /staff", add_staff)
  })
}

// server/members limits the rate of logins itself.
fn log_in(_: Anyone<NoLimit>, request: Request) -> Response {
  members.log_in_by_name(request, database)
}

fn log_out(caller: Employee, request: Request) -> Response {
  members.log_out(request, caller, database)
}

data PersonView is Json { id: Text, name: Text, is_manager: Bool }

fn view(member: members.Member) -> PersonView {
  PersonView { id: member.id, name: member.name, is_manager: member.role >= manager_role }
}

data PasswordChange is Json { old_password: account.Password, new_password: account.Password }

fn change_password(caller: Employee, request: Request, change: PasswordChange) -> Response {
  members.new_password(
    request,
    caller,
    change.old_password,
    change.new_password,
    database,
    (_, member) => { http.json_of(200, view(member)) },
  )
}

data StaffList is Json { staff: List<PersonView> }

fn list_staff(_: Manager) -> StaffList {
  StaffList { staff: database.members().list().items.map(view) }
}

data NewPerson is Json { name: Text, password: Text }

fn add_staff(manager: Manager, request: Request, new: NewPerson) -> Response {
  password = members.hash_password(new.password, database)
  database.write(request, manager, (_, tx) => {
    member = members.add_account(edit tx, new.name, password, database)
    Created(view(member.to_member())).respond()
  })
}

fn remove_staff(manager: Manager, request: Request, id: Str) -> Response {
  database.write(request, manager, (_, tx) => {
    members.remove_account(edit tx, id, members.as_staff(manager), database)
    http.empty(204)
  })
}

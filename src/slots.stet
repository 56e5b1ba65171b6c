// The schedule of tours.
import error
import json { Json }
import server/http { Created, Reply, Request, Response }
import server/verbs { Verbs }
import ./accounts { Manager }
import ./state { database, Guides, Slot }

pub fn add_routes(edit router: http.Router<Text>) { router.write("POST /slots", create) }

data SlotView is Json { id: Text, starts: Moment, guides: Int }

data NewSlot is Json { starts: Moment, guides: Guides }

fn create(manager: Manager, request: Request, new: NewSlot) -> Response {
  database.write(request, manager, (state, tx) => {
    if new.starts <= tx.now {
      fail error.bad_request("A slot has to start in the future.", code: "in_the_past")
    }

    id = tx.new_id()
    slot = Slot { starts: new.starts, guides: new.guides }
    if state.slots.has_conflict(id, slot) {
      fail error.conflict("Another slot starts at that time.", code: "time_taken")
    }

    state.slots.insert(id, slot)
    Created(SlotView { id, starts: slot.starts, guides: slot.guides }).respond()
  })
}

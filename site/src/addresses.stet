// The address of a branch's screen, and which box an address selects.
import router
import ../../share/board { Box, Outlook }
import ../../share/tree { Branch }

pub fn cause_address(id: Str, cause_id: Str) -> Href { "/investigations/{id}/branches/{cause_id}" }

// A box's address begins with its cause's, so it still opens that once the box has been removed.
pub fn branch_address(id: Str, branch: Branch) -> Href {
  if branch.place_of is none { return cause_address(id, branch.id) }
  "/investigations/{id}/branches/{branch.cause_id()}?place={branch.id}"
}

// The box that such an address selects.
pub fn box_at(outlook: Outlook, cause_id: Str, place: Text?) -> Box? {
  places = outlook.places(cause_id)
  places.first_where(box => box.id == (place else cause_id)) else places.first()
}

pub fn selected_box(outlook: Outlook) -> Box? {
  box_at(outlook, try router.segments().get(3), router.query("place"))
}

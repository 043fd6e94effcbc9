// Work that earlier versions of the page saved still opens.
import test_tabs
import ./steps { absent, figures, one_call, open_saved, saved_with, three_people, unresolved }

with test_tabs

// Such a decision doesn't say whom the caller pointed to.
test "an older page's “Not a participant” stands if the caller points to nobody" {
  (device, alma) = each(("iPad", absent), ("Ms. Reyes", unresolved))
  log = "9:00 {device} joined\n10:00 Meeting ended"
  decisions = `{"DEVICE@32400#1":{"identity":"bystander"}}`.replace("DEVICE", device)
  tab = open_saved(saved_with(log, one_call, three_people, decisions))
  expect figures(tab, sheet: 0) == [alma, alma]
}

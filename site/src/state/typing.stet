// A field is entered when it loses the focus. So whatever takes a field away without moving the
// focus has to call `finish` first, or what's typed there is lost.

pub fn is_under_way() -> Bool {
  not Window.find("input:focus, textarea:focus", "id").is_empty()
}

pub fn finish() {
  if is_under_way() { Window.focus_match("[role=tabpanel]", 0) }
}

task finish_before_leaving {
  loop {
    await Window.wait_for(["beforeunload", "pagehide"])
    finish()
  }
}

// What the clerk has added by hand to one session's sheets.
import ./rules/courtroom { Entry }

pub data Paperwork { entries: List<Entry> = [] }

pub fn Paperwork.record(edit self, entry: Entry) {
  if not @entries.has(entry) { @entries.push(entry) }
}

pub fn Paperwork.remove_entry(edit self, entry: Entry) { @entries.retain(it => it != entry) }

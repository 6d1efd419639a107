// The adjuster's roofs, the one that's open, and its history for Undo.
import locale
import page
import storage
import time
import extra/undo { History }
import ../rules/example { example }
import ../rules/inspection { Inspection, Terms }
import ../rules/saved { SavedRoof }

// Undo would otherwise erase what another tab has done.
live records = storage.records<SavedRoof>("roofs", on.outside_change: @history.clear())

// Each tab has its own open roof. This only says which one a new tab starts with.
live last_opened = storage.slot("last-opened", "")

pub var open_id = ""
pub var is_loading = true
var history = History<Inspection>.new(max_steps: 200)

pub live current = @records.all.get(@open_id)?.restore()
pub live all = restore_all(@records.all)
pub live terms_in_use = distinct_terms(@records.all)
pub live can_undo = @history.can_undo()
pub live can_redo = @history.can_redo()

// The ids of the records that can't be read, or that break a rule.
pub live damaged = @records.unreadable + @records.all.keys().filter(id => not @all.has(id))

task finish_loading {
  run while @is_loading and not @records.is_loading

  open_first()
  @is_loading = false
}

fn open_first() {
  @open_id = @last_opened.value
  is_first_visit = @open_id.is_empty() and @records.all.is_empty()
  if is_first_visit { open(add_example()) }
}

fn restore_all(saved: Map<Text, SavedRoof>) -> Map<Text, Inspection> {
  var restored = Map<Text, Inspection>()
  for id, record in saved { restored[id] = record.restore() else continue }
  restored
}

fn distinct_terms(saved: Map<Text, SavedRoof>) -> List<Terms> {
  var found = List<Terms>()
  for _, roof in saved {
    if not found.has(roof.details.terms) { found.push(roof.details.terms) }
  }

  found.sorted_by(terms => terms.insurer)
}

pub fn today() -> time.Date {
  locale.local_date(Clock.now()) else panic("today has a date")
}

pub fn open(id: Str) {
  if id != @open_id { @history.clear() }
  @open_id = id
  @last_opened.set(id)
}

// Returns the new roof's id.
pub fn add(roof: Inspection) -> Text {
  id = page.uuid()
  @records.set(id, SavedRoof.of(roof))
  id
}

pub fn add_example() -> Text { add(example(today())) }

pub fn remove(id: Str) { @records.remove(id) }

// A record just as the browser has it, since reading it as a roof would drop what isn't understood.
pub fn stored_bytes(id: Str) -> List<u8>? {
  :found(file) = await Storage.get_file("roofs/{id}") else return none
  await Files.read_bytes(file)
}

// Changes the open roof, as one step of Undo.
pub fn change<E>(make_change: fn(edit Inspection) fails E) fails E {
  var roof = copy @current else return
  @history.change(edit roof, make_change)
  save(roof)
}

pub fn undo() {
  var roof = copy @current else return
  if @history.undo(edit roof) { save(roof) }
}

pub fn redo() {
  var roof = copy @current else return
  if @history.redo(edit roof) { save(roof) }
}

fn save(roof: Inspection) { @records.set(@open_id, SavedRoof.of(roof)) }

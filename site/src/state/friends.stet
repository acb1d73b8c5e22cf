// Friends' walls, kept in the browser. Each has a key of its own, so that a damaged one is just
// left where it is, at no cost to the others.
import json
import page { Storage }
import storage
import widgets/toasts
import ../rules/dare { Dare }
import ../rules/visits { Visit }
import ../rules/wall { Wall }

const prefix = "friends-wall/"

var saved = read_all()
var has_failed = false

live other_tabs = storage.watch(prefix, on.outside_change: @saved = read_all())
live last_key = storage.slot<Text>("last-friends-wall", "")

// Two tabs that open a link at the same moment may each save it. The first is the one that's used.
live last = if @saved.get(@last_key.value) is some(visit) { visit_to(visit.wall) } else { none }

// A save can say anything, so the guidebook's night is played again, but only when these change.
live offered = @last.map(visit => (visit.wall, visit.guide))
live can_be_won = @offered is some((wall, guide)) and Dare.of(wall, guide) is not none

// The wall on the ninth tab, if there is one.
pub live current = if @can_be_won { @last } else { none }

fn read_all() -> Map<Text, Visit> {
  var found = Map<Text, Visit>()
  for key in Storage.keys(:local).filter(key => key.starts_with(prefix)) {
    found[key] = read_visit(key) else continue
  }

  found
}

fn read_visit(key: Str) -> Visit? { Visit.from_text(try Storage.get(:local, key)) }

fn visit_to(wall: Wall) -> Visit? { @saved[try visits.key_for(@saved, wall)] }

pub fn dare_on(wall: Wall) -> Dare? { Dare.of(wall, (try visit_to(wall)).guide) }

pub fn open(dare: Dare) {
  key = visits.open(edit @saved, dare, prefix + page.uuid())
  save(key)
  @last_key.set(key)
}

// It goes by the wall, since another tab may have opened a later one while a night was watched.
pub fn change(wall: Wall, make_change: fn(edit Visit)) {
  key = visits.key_for(@saved, wall) else return

  // Another tab may have saved it a moment ago.
  if not @has_failed and read_visit(key) is some(newest) { @saved[key] = newest }
  make_change(edit @saved[key])
  save(key)
}

fn save(key: Str) {
  is_saved = Storage.set(:local, key, json.encode(@saved[key]))
  if not is_saved and not @has_failed {
    toasts.show("This browser wouldn't save your friend's wall.", kind: :error)
  }

  @has_failed = not is_saved
}

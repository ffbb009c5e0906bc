// Everyone who is connected. The hall never waits or sends: it leaves letters to be delivered.
import ./command { Name }

pub const max_guests = 100

pub data Letter { to: Name, text: Text }
pub type JoinRefusal = name_taken | hall_full

pub type Hall { guests: List<Name> = [], mail: List<Letter> = [] }

pub fn Hall.new() -> Hall { Hall {} }

pub fn Hall.take_mail(edit self) -> List<Letter> { replace(edit @mail, []) }

pub fn Hall.join(edit self, name: Name) fails JoinRefusal {
  if @guests.has(name) { fail JoinRefusal.name_taken }
  if @guests.size >= max_guests { fail JoinRefusal.hall_full }
  @tell_everyone("{name} arrives.")
  @guests.push(name)
  @tell(name, "Hello, {name}.")
  @who(name)
}

pub fn Hall.leave(edit self, name: Name) {
  @guests.retain(guest => guest != name)
  @tell_everyone("{name} leaves.")
}

pub fn Hall.who(edit self, name: Name) { @tell(name, "Here: {@guests.join(", ")}.") }

fn Hall.tell(edit self, name: Name, text: Str) { @mail.push(Letter { to: name, text }) }

fn Hall.tell_everyone(edit self, text: Str) {
  for guest in @guests { @mail.push(Letter { to: guest, text }) }
}

// Generated histories of holding, releasing, undoing and renaming. The model gives each server a
// number that the code never sees, so it always knows which is which.
import ./fixtures { hall_of, held, plain, plain_rack }
import ./machine { Machine }
import ./saved { Saved }

const base = hall_of([plain_rack])

// There are so few names and places, and the servers are so alike, that they're easily confused.
type Name = a | b | c
type Choice = Int where 0 <= it <= 2
type Deed = hold(Name, place: Choice) | release(Choice) | undo(Choice) | rename(Choice, Name)

data History {
  saved: Saved = Saved {},
  // Each server that has been held, as it was when it was last in the list.
  servers: List<Machine> = [],
  // These two have the servers' numbers.
  listed: List<Size> = [],
  released: List<Size> = [],
}

// A deed that's refused changes nothing.
fn History.play(edit self, deed: Deed) {
  match deed {
    :hold(name, place) => {
      machine = @saved.stamp([held(plain(name.name), 0, 1 + 2 * place)])[0]
      @saved.hold(base, [machine]) catch _ { return }
      @listed.push(@servers.size)
      @servers.push(machine)
    }
    :release(choice) => {
      if @listed.is_empty() { return }
      number = @listed.remove(choice % @listed.size)
      _ = @saved.release_shown(base, [@servers[number]])
      @released.push(number)
    }
    :undo(choice) => {
      if @released.is_empty() { return }
      at = choice % @released.size
      @saved.hold(base, [@servers[@released[at]]]) catch _ { return }
      @listed.push(@released.remove(at))
    }
    :rename(choice, name) => {
      if @listed.is_empty() { return }
      number = @listed[choice % @listed.size]
      @saved.rename(base, @servers[number], name.name) catch _ { return }
      @servers[number].server.name = name.name
    }
  }
}

fn History.after(self, deeds: [Deed]) -> History {
  var next = copy self
  for deed in deeds { next.play(deed) }
  expect next.saved.holds == next.listed.map(number => next.servers[number])
  next
}

fn history_of_two() -> History { History {}.after([:hold(:a, 0), :hold(:b, 1)]) }

test "a tab that's out of date releases just the servers that were chosen in it" (
  heard: List<Deed>,
  unheard: List<Deed>,
  is_chosen: [Bool; 3],
) {
  tab = history_of_two().after(heard)
  var now = tab.after(unheard)
  chosen = tab.listed.filter(number => is_chosen[number % 3])
  shown = chosen.map(number => tab.servers[number])

  released = now.saved.release_shown(base, shown)
  expect released == now.listed.filter(it => chosen.has(it)).map(it => now.servers[it])
  expect now.saved.holds == now.listed.filter(it => not chosen.has(it)).map(it => now.servers[it])
}

test "a mark that's in no listed hold follows its server, whatever is released or brought back" (
  heard: List<Deed>,
  unheard: List<Deed>,
) {
  tab = history_of_two().after(heard)
  now = tab.after(unheard)
  for number, marked in tab.servers {
    // A name means the listed server that has it, or else the one released server that had it.
    name = marked.server.name
    if not tab.listed.has(number) and tab.servers.count(it => it.server.name == name) > 1 {
      continue
    }

    // While a server is away, a new hold with its name is taken for it.
    if not now.listed.has(number) and now.servers.size > tab.servers.size { continue }
    expect now.saved.since(tab.saved).name_now(name) == now.servers[number].server.name
  }
}

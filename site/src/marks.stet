// The form's marks: the names under "Keep apart from", whether they're picked or are a twin's.
import text_search
import ./hall { Hall }
import ./machine { Machine }
import ./naming { host_name }
import ./rules
import ./server { Server }

const most_suggestions = 40

pub data Marks {
  names: List<Text>,
  // The original, if "Place a twin" filled the form, though it may have been edited since.
  twin_of: Text? = none,
  removed: List<Text> = [],  // The operator has removed these marks.
}

pub fn Marks.with_mark(self, name: Text) -> Marks {
  if @names.has(name) { self } else { Marks { ..self, names: @names + [name] } }
}

// The operator has picked or removed a mark, which leaves these.
pub fn Marks.with_chosen(self, names: List<Text>) -> Marks {
  Marks { ..self, names, removed: (@removed + @names).filter(it => not names.has(it)) }
}

// The machine that's been named in full, if there is one.
pub fn typed_rival(typed: Str, hall: Hall) -> Text? {
  name = host_name(typed)
  if hall.has_name(name) { name } else { none }
}

// Whether the page knows what's meant by this text in "Keep apart from".
pub fn is_understood(typed: Str, hall: Hall) -> Bool {
  claim result == (typed.is_blank() or hall.has_name(host_name(typed)))

  typed.is_blank() or typed_rival(typed, hall) is not none
}

// Someone who has typed a machine's whole name takes it to be marked, even without picking it.
pub fn Marks.with_typed_rival(self, typed: Str, hall: Hall) -> Marks {
  claim every name in @names { result.names.has(name) }
  claim if hall.has_name(host_name(typed)) { result.names.has(host_name(typed)) }
  claim every name in result.names { @names.has(name) or name == host_name(typed) }

  name = typed_rival(typed, hall) else return self
  @with_mark(name)
}

// The machines that could be marked next. Holds come first, since a new server is most often kept
// apart from one that was just placed.
pub fn Marks.suggestions(self, typed: Str, hall: Hall) -> List<Text> {
  // Enter marks the first. So after a machine's whole name, that's the machine itself, or there's
  // none if it's marked already.
  spec wanted = host_name(typed)
  claim if hall.has_name(wanted) {
    if @names.has(wanted) { result.is_empty() } else { result.first() == wanted }
  }

  candidates = hall.holds() + hall.machines.filter(it => it.kind != :held)
  var found = candidates.map(it => it.server.name)
  found.retain(name => text_search.contains(name, typed.trim()))
  found.truncate(most_suggestions)
  named = typed_rival(typed, hall) else return found
  if @names.has(named) { [] } else { [named] + found.filter(name => name != named) }
}

// A twin takes over the original's marks, and also marks the original and its rivals.
pub fn Marks.for_twin_of(original: Server, hall: Hall) -> Marks {
  rivals = rivals_among(hall.machines, original.name, hall)
  names = Set.of(original.apart_from + rivals + [original.name]).keys()
  Marks { names, twin_of: original.name }
}

// The names of those that the original's twin must avoid, whichever of the two marked the other.
// The original is known by its name, since it may have been released.
fn rivals_among(machines: [Machine], original: Text, hall: Hall) -> List<Text> {
  marked = hall.machines.first_where(it => it.server.name == original)?.server.apart_from else []
  machines
    .filter(it => it.server.apart_from.has(original) or marked.has(it.server.name))
    .map(it => it.server.name)
}

pub fn Marks.are_for_twin(self) -> Bool { @twin_of is not none }

// Marks the original's rivals among the holds that have appeared, unless their marks were removed.
pub fn Marks.with_twins(self, appeared: [Machine], hall: Hall) -> Marks {
  claim result == Marks { ..self, names: result.names }
  claim every name in @names { result.names.has(name) }

  // No twin is missed, whichever of the two marked the other.
  claim every hold in appeared {
    is_twin = @twin_of is some(original)
      and (hold.server.apart_from.has(original) or hall.machines.any(it => {
        it.server.name == original and rules.must_be_apart(it.server, hold.server)
      }))

    if is_twin and not @removed.has(hold.server.name) { result.names.has(hold.server.name) }
  }

  // A mark that was removed stays removed, and a form that isn't a twin's gains none.
  claim every name in result.names {
    @names.has(name) or (@are_for_twin() and not @removed.has(name))
  }

  original = @twin_of else return self
  twins = rivals_among(appeared, original, hall)
  Marks { ..self, names: @names + twins.filter(it => not @names.has(it) and not @removed.has(it)) }
}

pub fn Marks.after_holding(self, held: Text) -> Marks {
  claim result.twin_of == @twin_of

  // A twin's form gains a mark for the held server. No other mark comes or goes.
  claim every name: Text {
    result.names.has(name) == (@names.has(name) or (@are_for_twin() and name == held))
  }

  if @are_for_twin() { @with_mark(held) } else { self }
}

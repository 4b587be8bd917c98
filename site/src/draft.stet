// What's been typed into the form, which may not describe a server yet.
import text_search
import ./hall { Hall }
import ./machine { Machine }
import ./naming { free_name, host_name, problem_with }
import ./order { Count, Order }
import ./rules
import ./server { Server, max_cables, max_depth, max_draw, max_height, max_reach, max_weight }

const most_suggestions = 40

pub table Field | label: Str | unit: Str | least: Int | most: Int {
  height        | "Height"   | "U"       | 1          | max_height
  depth         | "Depth"    | "mm"      | 1          | max_depth
  weight        | "Weight"   | "kg"      | 1          | max_weight
  draw          | "Draw"     | "W"       | 0          | max_draw
  copper        | "Copper"   | ""        | 0          | max_cables
  fiber         | "Fiber"    | ""        | 0          | max_cables
  reach         | "Reach"    | "m"       | 1          | max_reach
}

pub data Draft {
  name: Text,
  is_name_typed: Bool = false,  // Otherwise the page suggested it.
  numbers: [Text; 7],           // This has the text of each Field, in order.
  apart_from: List<Text>,
  // The original, if "Place a twin" filled the form, though it may have been edited since.
  twin_of: Text? = none,
  unmarked: List<Text> = [],  // The operator has removed these marks.
  how_many: Text = "1",
  most_lost: Text = "",
}

pub fn Draft.new(server: Server) -> Draft {
  Draft {
    name: server.name,
    numbers: [
      "{server.height}", "{server.depth}", "{server.weight}", "{server.draw}",
      "{server.copper}", "{server.fiber}", "{server.reach}",
    ],
    apart_from: server.apart_from,
  }
}

pub fn Draft.is_twin(self) -> Bool { @twin_of is not none }

pub fn Draft.number(self, field: Field) -> Int? {
  claim if result is some(number) { field.least <= number <= field.most }

  number = try whole_number(@numbers[Int(field)].trim())
  if field.least <= number <= field.most { number } else { none }
}

// A comma is only read where it separates thousands, since "1,5" may have meant one and a half.
fn whole_number(typed: Str) -> Int? {
  number = try typed.replace(",", "").to_int()
  if typed.has(',') and typed != number.with_commas() { none } else { number }
}

pub fn Draft.count(self) -> Count? { Count.of(try whole_number(@how_many.trim())) }

// Twins are all kept apart, so their limit is always 1.
pub fn Draft.limit(self) -> Count? {
  if @is_twin() { 1 } else { Count.of(try whole_number(@most_lost.trim())) }
}

pub fn Draft.is_limit_wrong(self) -> Bool { @limit() is none and not @most_lost.is_blank() }

// The machine that's been named in full, if there is one.
pub fn typed_rival(typed: Str, hall: Hall) -> Text? {
  name = host_name(typed)
  if hall.has_name(name) { name } else { none }
}

// Whether the page knows what's meant by this text in "Keep apart from".
pub fn is_understood(typed: Str, hall: Hall) -> Bool {
  claim result == (typed.is_blank() or hall.has_name(host_name(typed)))

  typed.is_blank() or typed_rival(typed, hall) is not none
}

// Someone who has typed a machine's whole name takes it to be marked, even without picking it.
pub fn Draft.with_typed_rival(self, typed: Str, hall: Hall) -> Draft {
  claim result.name == @name and result.numbers == @numbers
  claim every name in @apart_from { result.apart_from.has(name) }
  claim if hall.has_name(host_name(typed)) { result.apart_from.has(host_name(typed)) }
  claim every name in result.apart_from { @apart_from.has(name) or name == host_name(typed) }

  name = typed_rival(typed, hall) else return self
  @with_mark(name)
}

pub fn Draft.with_mark(self, name: Text) -> Draft {
  if @apart_from.has(name) { self } else { Draft { ..self, apart_from: @apart_from + [name] } }
}

// The operator has picked or removed a mark, which leaves these.
pub fn Draft.with_chosen_marks(self, names: List<Text>) -> Draft {
  unmarked = (@unmarked + @apart_from).filter(it => not names.has(it))
  Draft { ..self, apart_from: names, unmarked }
}

// Marks the holds that have appeared and that "Place a twin" would mark now, unless they're
// unmarked.
pub fn Draft.with_twins(self, appeared: [Machine], hall: Hall) -> Draft {
  claim result == Draft { ..self, apart_from: result.apart_from }
  claim every name in @apart_from { result.apart_from.has(name) }

  // No twin is missed, whichever of the two marked the other.
  claim every hold in appeared {
    is_twin = @twin_of is some(original)
      and (hold.server.apart_from.has(original) or hall.machines.any(it => {
        it.server.name == original and rules.must_be_apart(it.server, hold.server)
      }))

    if is_twin and not @unmarked.has(hold.server.name) { result.apart_from.has(hold.server.name) }
  }

  // A mark that was removed stays removed, and a form that isn't a twin's gains none.
  claim every name in result.apart_from {
    @apart_from.has(name) or (@is_twin() and not @unmarked.has(name))
  }

  original = @twin_of else return self
  twins = appeared.filter(it => are_rivals(it, original, hall)).map(it => it.server.name)
  added = twins.filter(it => not @apart_from.has(it) and not @unmarked.has(it))
  Draft { ..self, apart_from: @apart_from + added }
}

// The original is known by its name, since it may have been released.
fn are_rivals(hold: Machine, original: Text, hall: Hall) -> Bool {
  hold.server.apart_from.has(original)
    or hall.machines.any(
      it => it.server.name == original and it.server.apart_from.has(hold.server.name)
    )
}

// The form keeps its figures and moves on to the next name, ready for another of the same.
pub fn Draft.after_holding(self, held: Text, hall: Hall) -> Draft {
  claim result.numbers == @numbers and result.twin_of == @twin_of

  // A twin's form gains a mark for the held server. No other mark comes or goes.
  claim every name: Text {
    result.apart_from.has(name) == (@apart_from.has(name) or (@is_twin() and name == held))
  }

  next = Draft { ..self, name: free_name(held, hall), is_name_typed: false }
  if @is_twin() { next.with_mark(held) } else { next }
}

// The machines that could be marked next. Holds come first, since a new server is most often kept
// apart from one that was just placed.
pub fn Draft.suggestions(self, typed: Str, hall: Hall) -> List<Text> {
  // Enter marks the first. So after a machine's whole name, that's the machine itself, or there's
  // none if it's marked already.
  spec wanted = host_name(typed)
  claim if hall.has_name(wanted) {
    if @apart_from.has(wanted) { result.is_empty() } else { result.first() == wanted }
  }

  candidates = hall.holds() + hall.machines.filter(it => it.kind != :held)
  var names = candidates.map(it => it.server.name)
  names.retain(name => text_search.contains(name, typed.trim()))
  names.truncate(most_suggestions)
  named = typed_rival(typed, hall) else return names
  if @apart_from.has(named) { [] } else { [named] + names.filter(name => name != named) }
}

pub fn Draft.name_problem(self, hall: Hall) -> Text? { problem_with(host_name(@name), hall) }

pub fn Draft.server(self, hall: Hall) -> Server? {
  // The search is given the name, each figure from its own field, and the machines that are marked.
  claim if result is some(it) {
    it.name == host_name(@name)
      and @number(:height) == it.height
      and @number(:depth) == it.depth
      and @number(:weight) == it.weight
      and @number(:draw) == it.draw
      and @number(:copper) == it.copper
      and @number(:fiber) == it.fiber
      and @number(:reach) == it.reach
      and it.apart_from == @apart_from
  }

  claim if result is some(it) {
    not hall.has_name(it.name) and it.name.bytes.all(c => c is not 'A'..='Z')
  }

  // A form is refused only if one of its fields is marked as wrong.
  claim if result is none {
    @name_problem(hall) is not none or any field: Field { @number(field) is none }
  }

  if @name_problem(hall) is not none { return none }
  Server {
    name: host_name(@name),
    height: try @number(:height),
    depth: try @number(:depth),
    weight: try @number(:weight),
    draw: try @number(:draw),
    copper: try @number(:copper),
    fiber: try @number(:fiber),
    reach: try @number(:reach),
    apart_from: @apart_from,
  }
}

pub fn Draft.order(self, hall: Hall) -> Order? {
  claim (result is none) == (@server(hall) is none or @count() is none or @is_limit_wrong())
  claim if result is some(it) {
    @server(hall) == it.first and @count() == it.count and it.limit == @limit()
  }

  // A twin's limit is 1, and a limit that's mistyped is never taken for none.
  claim if result is some(it) {
    if @is_twin() { it.limit == 1 } else { it.limit is not none or @most_lost.is_blank() }
  }

  if @is_limit_wrong() { return none }
  Order { first: try @server(hall), count: try @count(), limit: @limit() }
}

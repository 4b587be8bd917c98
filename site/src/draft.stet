// What's been typed into the form, which may not describe a server yet.
import ./hall { Hall }
import ./marks { Marks }
import ./naming { free_name, host_name, problem_with }
import ./order { Count, Order }
import ./server { Server, max_cables, max_depth, max_draw, max_height, max_reach, max_weight }

pub table Field | label: Str | unit: Str | least: Int | most: Int {
  height        | "Height"   | "U"       | 1          | max_height
  depth         | "Depth"    | "mm"      | 1          | max_depth
  weight        | "Weight"   | "kg"      | 1          | max_weight
  draw          | "Draw"     | "W"       | 0          | max_draw
  copper        | "Copper"   | ""        | 0          | max_cables
  fiber         | "Fiber"    | ""        | 0          | max_cables
  reach         | "Reach"    | "m"       | 1          | max_reach
}

pub data Draft {
  name: Text,
  is_name_typed: Bool = false,  // Otherwise the page suggested it.
  numbers: [Text; 7],           // This has the text of each Field, in order.
  marks: Marks,
  how_many: Text = "1",
  most_lost: Text = "",
}

pub fn Draft.new(server: Server) -> Draft {
  Draft {
    name: server.name,
    numbers: [
      "{server.height}", "{server.depth}", "{server.weight}", "{server.draw}",
      "{server.copper}", "{server.fiber}", "{server.reach}",
    ],
    marks: Marks { names: server.apart_from },
  }
}

pub fn Draft.is_twin(self) -> Bool { @marks.are_for_twin() }

pub fn Draft.number(self, field: Field) -> Int? {
  claim if result is some(number) { field.least <= number <= field.most }

  number = try whole_number(@numbers[Int(field)].trim())
  if field.least <= number <= field.most { number } else { none }
}

// A comma is only read where it separates thousands, since "1,5" may have meant one and a half.
fn whole_number(typed: Str) -> Int? {
  number = try typed.replace(",", "").to_int()
  if typed.has(',') and typed != number.with_commas() { none } else { number }
}

pub fn Draft.count(self) -> Count? { Count.of(try whole_number(@how_many.trim())) }

// Twins are all kept apart, so their limit is always 1.
pub fn Draft.limit(self) -> Count? {
  if @is_twin() { 1 } else { Count.of(try whole_number(@most_lost.trim())) }
}

pub fn Draft.is_limit_wrong(self) -> Bool { @limit() is none and not @most_lost.is_blank() }

// The form as the search reads it, while this text is in "Keep apart from".
pub fn Draft.with_typed_rival(self, typed: Str, hall: Hall) -> Draft {
  claim result.name == @name and result.numbers == @numbers
  claim result.marks == @marks.with_typed_rival(typed, hall)

  Draft { ..self, marks: @marks.with_typed_rival(typed, hall) }
}

// The form keeps its figures and moves on to the next name, ready for another of the same.
pub fn Draft.after_holding(self, held: Text, hall: Hall) -> Draft {
  claim result.numbers == @numbers and result.marks == @marks.after_holding(held)

  name = free_name(held, hall)
  Draft { ..self, name, is_name_typed: false, marks: @marks.after_holding(held) }
}

pub fn Draft.name_problem(self, hall: Hall) -> Text? { problem_with(host_name(@name), hall) }

pub fn Draft.server(self, hall: Hall) -> Server? {
  // The search is given the name, each figure from its own field, and the machines that are marked.
  claim if result is some(it) {
    it.name == host_name(@name)
      and @number(:height) == it.height
      and @number(:depth) == it.depth
      and @number(:weight) == it.weight
      and @number(:draw) == it.draw
      and @number(:copper) == it.copper
      and @number(:fiber) == it.fiber
      and @number(:reach) == it.reach
      and it.apart_from == @marks.names
  }

  claim if result is some(it) {
    not hall.has_name(it.name) and it.name.bytes.all(c => c is not 'A'..='Z')
  }

  // A form is refused only if one of its fields is marked as wrong.
  claim if result is none {
    @name_problem(hall) is not none or any field: Field { @number(field) is none }
  }

  if @name_problem(hall) is not none { return none }
  Server {
    name: host_name(@name),
    height: try @number(:height),
    depth: try @number(:depth),
    weight: try @number(:weight),
    draw: try @number(:draw),
    copper: try @number(:copper),
    fiber: try @number(:fiber),
    reach: try @number(:reach),
    apart_from: @marks.names,
  }
}

pub fn Draft.order(self, hall: Hall) -> Order? {
  claim (result is none) == (@server(hall) is none or @count() is none or @is_limit_wrong())
  claim if result is some(it) {
    @server(hall) == it.first and @count() == it.count and it.limit == @limit()
  }

  // A twin's limit is 1, and a limit that's mistyped is never taken for none.
  claim if result is some(it) {
    if @is_twin() { it.limit == 1 } else { it.limit is not none or @most_lost.is_blank() }
  }

  if @is_limit_wrong() { return none }
  Order { first: try @server(hall), count: try @count(), limit: @limit() }
}

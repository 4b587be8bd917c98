// Several servers that are alike, and are placed together.
import ./floor { RackId, rack_count }
import ./machine { Machine }
import ./rules
import ./server { Server }

pub const max_count = 40

pub type Count = Int where 1 <= it <= max_count

// `limit` is the most of the order's servers that may depend on any one rack.
pub data Order { first: Server, count: Count, limit: Count? = none }

pub fn dependents(machines: [Machine], rack: RackId) -> Int {
  claim result == machines.count(it => rules.depends_on(it, rack))

  machines.count(it => it.depends_on(rack))
}

// The racks that the next server has to pass over, once these have been placed.
pub fn Order.closed_racks(self, placed: [Machine]) -> List<RackId> {
  claim every rack: RackId { result.has(rack) == @is_at_limit(placed, rack) }

  var closed = List<RackId>()
  limit = @limit else return closed
  for rack in 0..rack_count {
    if dependents(placed, rack) >= limit { closed.push(rack) }
  }

  closed
}

pub spec fn Order.is_at_limit(self, placed: [Machine], rack: RackId) -> Bool {
  @limit is some(limit) and placed.count(it => rules.depends_on(it, rack)) >= limit
}

// The server that follows those that have been placed.
pub fn Order.server_after(self, placed: [Machine], name: Text) -> Server {
  claim result.name == name and @describes(result, placed)

  if @limit != 1 { return Server { ..@first, name } }
  unmarked = placed.map(it => it.server.name).filter(it => not @first.apart_from.has(it))
  Server { ..@first, name, apart_from: @first.apart_from + unmarked }
}

// The server has the order's figures and marks. A limit of 1 also marks the earlier servers.
pub spec fn Order.describes(self, server: Server, earlier: [Machine]) -> Bool {
  server == Server { ..@first, name: server.name, apart_from: server.apart_from }
    and every name: Text {
      server.apart_from.has(name)
        == (@first.apart_from.has(name)
          or (@limit == 1 and earlier.any(it => it.server.name == name)))
    }
}

// Brings a form up to date with what any tab has done to the holds since it last saw them.
import ./draft { Draft }
import ./hall { DoesNotFit, Hall }
import ./machine { Machine }
import ./marks { Marks }
import ./naming { free_name, host_name }
import ./renaming { Since }
import ./saved { Saved }

// `hall` has the holds as they are now.
pub fn caught_up(form: Draft, since: Since, hall: Hall) -> Draft {
  keeps_name = form.is_name_typed or not hall.is_reserved(form.name)
  Draft {
    ..form,
    name: if keeps_name { form.name } else { free_name(form.name, hall) },
    marks: caught_up_marks(form.marks, since, hall),
  }
}

fn caught_up_marks(marks: Marks, since: Since, hall: Hall) -> Marks {
  known = Set.of(since.holds_then.map(it => it.id()))
  appeared = hall.holds().filter(it => not known.has(it.id()))

  // Removing a mark from one hold says nothing about a new one that takes its name.
  new_names = appeared.filter(it => since.is_new(it.id())).map(it => it.server.name)
  renamed = Marks {
    names: since.names_now(marks.names),
    twin_of: marks.twin_of.map(it => since.name_now(it)),
    removed: since.names_now(marks.removed).filter(it => not new_names.has(it)),
  }

  renamed.with_twins(appeared, hall)
}

// The machines that a form was offered, as they're to be held now: with a new serial, and with the
// marks that the form would have if it had heard of every change.
pub fn as_new_holds(
  offered: [Machine],
  form: Draft,
  seen: Saved,
  edit now: Saved,
  base: Hall,
) -> List<Machine> {
  claim if succeeds {
    result.size == offered.size
      and every at, machine in offered { result[at].server.name == machine.server.name }
  }

  // No server comes under the marks that were left for another, unless its name was typed.
  spec present = base.machines + saved.standing((old now).holds, base)
  claim every machine in offered {
    name = machine.server.name
    if succeeds
        and present.all(it => it.server.name != name)
        and present.any(it => it.server.apart_from.has(name)) {
      form.is_name_typed and name == host_name(form.name)
    }
  }

  hall = now.placed_in(base)
  refuse_reserved_names(offered, form, hall)
  machines = with_missed_marks(offered, form, now.since(seen), hall)
  now.stamp(machines)
}

fn refuse_reserved_names(offered: [Machine], form: Draft, hall: Hall) {
  for machine in offered {
    is_typed = form.is_name_typed and machine.server.name == host_name(form.name)
    if hall.is_reserved(machine.server.name) and not is_typed { fail DoesNotFit { machine } }
  }
}

// A machine may have marks that the form lacks, such as a typed rival or an order's earlier
// servers. And the form may have gained some since it was offered them, such as one for a new twin.
fn with_missed_marks(offered: [Machine], form: Draft, since: Since, hall: Hall) -> List<Machine> {
  since.with_marks_now(offered, offered, gained: caught_up_marks(form.marks, since, hall).names)
}

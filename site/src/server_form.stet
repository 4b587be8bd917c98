// The form that describes a new server. The results follow it as it's typed.
import widgets/combobox { MultiSelect, Option }
import ./desk
import ./holds
import ./draft { Draft, Field }
import ./floor { rack_name }
import ./marks { is_understood, typed_rival }
import ./order { max_count }
import ./presets { Preset }

pub view ServerForm() {
  <section class="server-form" aria-labelledby="form-title">
    <h2 id="form-title">"New server"</h2>
    <div class="segmented" role="group" aria-label="Start from">
      for preset in Preset.all {
        <button
          class="small"
          aria-pressed={desk.draft.numbers == Draft(preset.server()).numbers}
          on.click={desk.start_from(preset)}
        >
          {preset.label}
        </button>
      }
    </div>
    <NameField/>
    <div class="fields order">
      <CountField/>
      <LimitField/>
    </div>
    <div class="fields">
      for field in [Field.height, :depth, :weight, :draw] { <NumberField field={field}/> }
    </div>
    <fieldset>
      <legend>"Network cables"</legend>
      <div class="fields three">
        for field in [Field.copper, :fiber, :reach] { <NumberField field={field}/> }
      </div>
    </fieldset>
    <ApartField key={desk.times_filled}/>
  </section>
}

view NameField() {
  live problem = desk.draft.name_problem(holds.hall)

  <div class="field">
    <label for="name">"Name"</label>
    <input
      id="name"
      autocomplete="off"
      autocapitalize="none"
      spellcheck="false"
      aria-invalid={@problem is not none}
      aria-describedby="name-problem"
      value={desk.draft.name}
      on.input={desk.set_name(value)}
    />
    if @problem is some(message) { <small id="name-problem" class="problem">{message}</small> }
  </div>
}

view CountField() {
  live is_wrong = desk.draft.count() is none

  <div class="field">
    <label for="count">"How many"</label>
    <input
      id="count"
      inputmode="numeric"
      autocomplete="off"
      aria-invalid={@is_wrong}
      aria-describedby="count-problem"
      value={desk.draft.how_many}
      on.input={desk.set_how_many(value)}
    />
    if @is_wrong {
      <small id="count-problem" class="problem">"Use a whole number from 1 to {max_count}."</small>
    }
  </div>
}

view LimitField() {
  live is_wrong = desk.draft.is_limit_wrong()

  <div class="field">
    <label for="limit">"Most lost with one rack"</label>
    <input
      id="limit"
      inputmode="numeric"
      autocomplete="off"
      placeholder="No limit"
      disabled={desk.draft.is_twin()}
      aria-invalid={@is_wrong}
      aria-describedby="limit-note"
      value={if desk.draft.is_twin() { "1" } else { desk.draft.most_lost }}
      on.input={desk.set_most_lost(value)}
    />
    if @is_wrong {
      <small id="limit-note" class="problem">
        "Use a whole number from 1 to {max_count}, or leave it blank."
      </small>
    } else if desk.draft.is_twin() {
      <small id="limit-note" class="muted">"Twins are all kept apart."</small>
    }
  </div>
}

view NumberField(field: Field) {
  live is_wrong = desk.draft.number(field) is none

  <div class="field">
    <label for="field-{field.name}">{field.label}</label>
    <div class="input">
      <input
        id="field-{field.name}"
        inputmode="numeric"
        autocomplete="off"
        aria-invalid={@is_wrong}
        aria-describedby="unit-{field.name} problem-{field.name}"
        value={desk.draft.numbers[Int(field)]}
        on.input={desk.set_number(field, value)}
      />
      <span id="unit-{field.name}">{field.unit}</span>
    </div>
    if @is_wrong {
      <small id="problem-{field.name}" class="problem">
        "Use a whole number from {field.least} to {field.most.with_commas()}."
      </small>
    }
  </div>
}

view ApartField() {
  live named = typed_rival(desk.rival_query, holds.hall)
  live is_unmatched = not is_understood(desk.rival_query, holds.hall)

  <div class="field">
    <label for="apart">"Keep apart from"</label>
    <MultiSelect
      id="apart"
      placeholder="Find a machine"
      no_options={
        if @named is some(name) {
          "{name} is already marked."
        } else {
          "No other machine has that name."
        }
      }
      chosen={desk.draft.marks.names.map(name => option_for(name))}
      options={desk.draft.marks.suggestions(desk.rival_query, holds.hall)
        .map(name => option_for(name))}
      on.search={desk.set_rival_query(value)}
      on.change={desk.set_apart_from(value.map(option => option.value))}
    >
      view row(option) { <Located name={option.value}/> }
      view chip(option) { <Located name={option.value}/> }
    </MultiSelect>
    if @is_unmatched {
      <small class="unmatched">
        "“{desk.rival_query.trim()}” doesn't count until you pick a machine."
      </small>
    } else {
      <small class="muted">
        "They'll never depend on the same rack, for its slots or for its switch."
      </small>
    }
  </div>
}

view Located(name: Str) {
  <span>"{name} " <small class="muted">{whereabouts(name)}</small></span>
}

fn whereabouts(name: Str) -> Text {
  machine =
    holds.hall.machines.first_where(it => it.server.name == name) else return "not in the hall"
  "in {rack_name(machine.rack)}"
}

fn option_for(name: Str) -> Option { Option { value: name, label: name } }

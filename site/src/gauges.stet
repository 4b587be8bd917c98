// A rack's load against each of its feeds, and its weight against its limit.
import ./holds
import ./floor { RackId }
import ./machine { Machine }

// The `added` servers aren't in the rack yet, and are counted as if they were.
pub view Gauges(rack: RackId, added: [Machine]) {
  limits = holds.hall.racks[rack]
  held = holds.all.filter(it => it.rack == rack)
  power = Amounts {
    present: holds.hall.load(rack),
    held: held.sum(it => it.server.draw),
    added: added.sum(it => it.server.draw),
  }

  weight = Amounts {
    present: holds.hall.weight(rack),
    held: held.sum(it => it.server.weight),
    added: added.sum(it => it.server.weight),
  }

  <Gauge label="Feed A alone" amounts={power} limit={limits.feed_a} unit="W"/>
  <Gauge label="Feed B alone" amounts={power} limit={limits.feed_b} unit="W"/>
  <Gauge label="Weight" amounts={weight} limit={limits.weight_limit} unit="kg"/>
}

// `held` is a part of `present`.
data Amounts { present: Int, held: Int, added: Int }

view Gauge(label: Str, amounts: Amounts, limit: Int, unit: Str) {
  total = amounts.present + amounts.added
  scale = F64(max(1, max(limit, total))) / 100.0

  <div class="gauge" class.over={total > limit}>
    <dt>{label}</dt>
    <dd>
      <span class="reading">"{total.with_commas()} of {limit.with_commas()} {unit}"</span>
      <span class="bar" aria-hidden="true">
        <i style.width="{F64(amounts.present - amounts.held) / scale}%"></i>
        <i class="held" style.width="{F64(amounts.held) / scale}%"></i>
        <i class="added" style.width="{F64(amounts.added) / scale}%"></i>
      </span>
    </dd>
  </div>
}

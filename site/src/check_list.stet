import icons { Drawing, Icon }
import ./diagnosis { Check, Diagnosis }

pub fn icon_for(check: Check) -> Drawing {
  match check {
    :space => icons.sheet
    :unbroken => icons.rows_3
    :depth => icons.ruler
    :weight => icons.weight
    :power => icons.zap
    :ports => icons.ethernet_port
    :apart => icons.split
    :limit => icons.shield
  }
}

// Says how a rack does on each of these checks, with the figures.
pub view CheckList(found: Diagnosis, checks: [Check]) {
  <ul class="checks">
    for check in checks {
      passes = found.passes(check)
      <li class.failed={not passes}>
        <Icon name={if passes { icons.check } else { icon_for(check) }}/>
        <div>
          <strong>
            {if passes { check.label } else { check.failure }}
          </strong>
          <span>{found.explain(check)}</span>
        </div>
      </li>
    }
  </ul>
}

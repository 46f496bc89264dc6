// The overview's figures for what's probably lost.
import ../../src/figures { KindRow }
import ./parts { KindName }

pub view ProbablyLost(rows: List<KindRow>, is_back_early: Bool, may_set_terms: Bool) {
  live has_loss = rows.any(row => row.probably_lost > 0)

  <div class="probably-lost" class.has-loss={@has_loss}>
    <div>
      <h2>"Probably lost"</h2>
      <p>
        "An estimate. These pieces are part of the total owed, and not on top of it."
        if @has_loss { " " <a href="/write-offs">"See why"</a> }
      </p>
    </div>
    <dl>
      for row in rows key row.kind {
        <div>
          <dt><KindName kind={row.kind}/></dt>
          <dd class="lost" class.some={row.probably_lost > 0}>"{row.probably_lost}"</dd>
          <dd>
            if row.owed == 0 { "none owed" } else { "of the {row.owed} owed" }
          </dd>
        </div>
      }
    </dl>
    if is_back_early {
      <p class="early">
        "Linen is coming back early, which can hide a loss."
        if may_set_terms { " " <a href="/terms">"Check the usual days in the terms"</a> }
      </p>
    }
  </div>
}

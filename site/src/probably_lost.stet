// The overview's figures for what's probably lost.
import ../../src/access { Action }
import ../../src/figures { KindRow }
import ./parts { KindName }

pub view ProbablyLost(rows: List<KindRow>, is_back_early: Bool, allowed: List<Action>) {
  live has_loss = rows.any(row => row.probably_lost > 0)

  <div class="probably-lost" class.has-loss={@has_loss}>
    <div>
      <h2>"Probably lost"</h2>
      <p>
        "An estimate. These pieces are part of the total owed, and not on top of it."
        if @has_loss { " " <a href="/write-offs">"See why"</a> }
      </p>
    </div>
    <dl>
      for row in rows key row.kind {
        <div>
          <dt><KindName kind={row.kind}/></dt>
          <dd class="lost" class.some={row.probably_lost > 0}>"{row.probably_lost}"</dd>
          <dd>
            if row.owed == 0 { "none owed" } else { "of the {row.owed} owed" }
          </dd>
        </div>
      }
    </dl>
    if is_back_early {
      <p class="early">
        "Linen is coming back early, which can hide a loss. Linen that was out before the log began can cause this."
        if allowed.has(:count) {
          " If there was any, "
          <a href="/send">"enter it as bags dated the day that they left"</a> "."
        }
        if allowed.has(:manage) { " " <a href="/terms">"Check the usual days in the terms"</a> }
      </p>
    }
  </div>
}

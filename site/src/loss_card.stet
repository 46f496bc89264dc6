// One kind's probable loss, with the figures that it comes from, so that the laundry can check it.
import locale
import ../../share/terms { Terms }
import ../../src/losses { Estimate }
import ../../src/shortages { Loss }
import ../../src/write_off { Side }
import ./answers { Phrases }
import ./sides { Sides }
import ./wording

pub view LossCard(loss: Loss, my_side: Side?, terms: Terms) {
  live estimate = loss.estimate
  live kind = loss.position.kind
  live pieces = @kind.counted(@estimate.probably_lost)
  live phrases = Phrases {
    subject: "{@kind.name} that are probably lost",
    source: "as probably lost",
    lapses_if: "fewer than that are probably lost. The pieces come from the oldest bags that are owed them.",
  }

  <article class="card loss">
    <div class="stack">
      <div>
        <div class="row">
          <h2 class="kind {@kind.name}">{@pieces}</h2>
          <span class="badge end danger">"Probably lost"</span>
        </div>
        <small class="muted">"Across all bags. This includes what's missing."</small>
      </div>
      <p>
        if @estimate.probably_lost > @estimate.smallest_gap {
          "The bags that have been out for over {wording.days(terms.missing_days)} are missing {@pieces}, which is more than the smallest gap of {@estimate.smallest_gap}."
        } else {
          "On each of the last {wording.days(@estimate.gaps.size)}, the bags that were due back were at least {@pieces} short. Newer linen can move a shortage from bag to bag, but this one hasn't gone away."
        }
      </p>
      <Sides
        position={loss.position}
        offer={loss.offer}
        phrases={@phrases}
        my_side={my_side}
        terms={terms}
      />
    </div>
    <Gaps estimate={@estimate} due_days={terms.due_days}/>
  </article>
}

// More days than this begin folded away, and are given with their years.
const short_period = 31

view Gaps(estimate: Estimate, due_days: Int) {
  live is_short = estimate.gaps.size <= short_period

  <details open={@is_short}>
    <summary>"Each day's gap"</summary>
    <p class="muted key">
      "A bag is due once it has been out {wording.days(due_days)}. A day's gap is what the bags due by then were still owed at its end. Every write-off comes off it, even a later one, or one from a newer bag. The smallest gap is marked."
    </p>
    <dl class="gaps" class.with-years={not @is_short}>
      for i, gap in estimate.gaps {
        <div class.smallest={gap.pieces == estimate.smallest_gap}>
          <dt>
            if i == estimate.gaps.size - 1 {
              "Today"
            } else if @is_short {
              "{locale.date(gap.date, :month_and_day)}"
            } else {
              "{locale.date(gap.date)}"
            }
          </dt>
          <dd>"{gap.pieces}"</dd>
        </div>
      }
    </dl>
  </details>
}

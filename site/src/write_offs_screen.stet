// Where the head housekeeper and the laundry write off what isn't coming back.
import widgets/tabs
import ../../src/access { Obstacle }
import ../../src/account
import ../../src/agreement
import ../../src/shortages { Loss, Shortage }
import ./agreed_table { AgreedTable }
import ./layout { Shell }
import ./loss_card { LossCard }
import ./shortage_card { ShortageCard }

table Shelf | title: Str        | when_empty: Str {
  open      | "To settle"       | "Nothing is missing or probably lost, and no proposal is waiting."
  early     | "Not missing yet" | "There are no other shortages."
}

fn shelf_of(shortage: Shortage) -> Shelf {
  if shortage.bag.standing is :missing or shortage.offer is not none { :open } else { :early }
}

view WriteOffsScreen(edit show: Shelf = :open) at "/write-offs" in Shell {
  live me = await Server.account.me()
  live agreed = await Server.agreement.current()
  live obstacle = await Server.shortages.obstacle()
  live losses = await Server.shortages.probably_lost()
  live all = await Server.shortages.list()
  live written_off = await Server.shortages.written_off()
  live shown = @all.filter(shortage => shelf_of(shortage) == @show)
  live shown_losses: List<Loss> = if @show is :open { @losses } else { [] }

  <title>"Write-offs"</title>
  <header>
    <hgroup>
      <h1>"Write-offs"</h1>
      <p>
        "Pieces are only written off when the laundry and the head housekeeper agree to the same quantity."
      </p>
    </hgroup>
  </header>
  if @obstacle is some(obstacle) { <ObstacleWarning obstacle={obstacle}/> }
  <tabs.Tabs
    id="shelves"
    aria-label="Write-offs"
    items={Shelf.all}
    selected={@show}
    on.select={@show = value}
  >
    view label(shelf) {
      kinds = if shelf is :open { @losses.size } else { 0 }
      "{shelf.title} ({kinds + @all.count(shortage => shelf_of(shortage) == shelf)})"
    }
  </tabs.Tabs>
  <tabs.Panel id="shelves">
    if @shown.is_empty() and @shown_losses.is_empty() { <p class="empty">{@show.when_empty}</p> }
    <div class="shortages">
      for loss in @shown_losses key loss.position.kind {
        <LossCard loss={loss} my_side={@me.side} terms={@agreed.terms}/>
      }
      for shortage in @shown key "{shortage.bag.label.id} {shortage.position.kind.name}" {
        <ShortageCard shortage={shortage} my_side={@me.side} terms={@agreed.terms}/>
      }
    </div>
  </tabs.Panel>
  <section><h2>"Written off"</h2><AgreedTable rows={@written_off}/></section>
}

view ObstacleWarning(obstacle: Obstacle) {
  <p class="alert warning">
    match obstacle {
      :not_listed => <span>
        <strong>"Your email address isn't listed as the laundry's,"</strong>
        " so you can't propose, agree to, decline or withdraw a write-off. Whoever runs the server can add it to the list."
      </span>
      :nobody_for_laundry => <span>
        <strong>"Nobody can answer for the laundry."</strong>
        " That takes a contact who can sign in, and whose address is in the server's LAUNDRY_EMAILS setting. You can still propose. "
        <a href="/people">"See People"</a>
      </span>
    }
  </p>
}

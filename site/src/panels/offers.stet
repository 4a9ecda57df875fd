// The routes that could best take on a missed or a late lane, each with a button that revises it.
import widgets/toasts
import ../rules/coverage { Lane }
import ../rules/detours { Offer }
import ../store
import ../words

const most_shown = 3

fn accept(take offer: Offer) {
  if store.attempt(book => book.update_route(offer.route, offer.revised)) {
    toasts.show("{offer.revised.name} now plows that lane.", kind: :success)
  }
}

pub view Offers(lane: Lane, is_late: Bool) {
  live found = detours.offers(store.book, lane)

  for offer in @found[..min(most_shown, @found.size)] {
    <div class="row offer">
      <button class="small" on.click={accept(offer)}>
        <span class="dotted" data-color={offer.revised.color}>"Add to {offer.revised.name}"</span>
      </button>
      <span class="muted">
        if offer.extra == 0 { "No extra miles" } else { "{words.miles(offer.extra)} more" }
      </span>
      if offer.is_short_of_salt { <span class="badge warning">"Short of salt"</span> }
      <small class="detail outcome">
        <span class.warning={offer.is_late}>
          "Clears it at minute {offer.minute}, " if offer.is_late { "late." } else { "on time." }
        </span>
        " "
        <span class.warning={offer.made_late > 0}>
          if offer.made_late == 0 {
            "Makes no on-time lane late."
          } else {
            "Makes {offer.made_late.with_noun("on-time lane", "on-time lanes")} late."
          }
        </span>
      </small>
    </div>
  }
  if @found.is_empty() {
    <span class="muted">
      if is_late {
        "No route has a detour that would clear it on time."
      } else {
        "No route has a truck that can get here and back."
      }
    </span>
  }
}

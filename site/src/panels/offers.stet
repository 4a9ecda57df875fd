// The routes that could best take on an uncovered lane, each with a button that revises it.
import widgets/toasts
import ../rules/coverage { Lane }
import ../rules/detours { Offer }
import ../store
import ../words

const most_shown = 3

fn accept(take offer: Offer) {
  if store.attempt(book => book.update_route(offer.route, offer.revised)) {
    toasts.show("{offer.revised.name} now plows that lane.", kind: :success)
  }
}

pub view Offers(lane: Lane) {
  live found = detours.offers(store.book, lane)

  for offer in @found[..min(most_shown, @found.size)] {
    <div class="row offer">
      <button class="small" on.click={accept(offer)}>
        <span class="dotted" data-color={offer.revised.color}>"Add to {offer.revised.name}"</span>
      </button>
      <span class="muted">
        if offer.extra == 0 { "No extra miles" } else { "{words.miles(offer.extra)} more" }
      </span>
      if offer.is_short_of_salt { <span class="badge warning">"Short of salt"</span> }
    </div>
  }
  if @found.is_empty() {
    <span class="muted">"No route has a truck that can get here and back."</span>
  }
}

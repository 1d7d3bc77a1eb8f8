// The title cards. They cover the belfry and not the strip, so the ringing can still be followed.
import ../projector
import ../show/acting
import ../show/request { name_of }

live card = acting.card_at(projector.film, projector.time)

pub view Cards() {
  <div class="cards" role="status">
    if @card is some(card) {
      order = projector.rung[projector.rung.size - 1]
      words = if card == :request { "{card.words} {name_of(order)}" } else { card.words }
      <TitleCard key={card}><p class={card.name}>{words}</p></TitleCard>
    }
  </div>
}

view TitleCard(children: view()) {
  <div class="title-card">
    <Flourish/>
    children()
    <Flourish/>
  </div>
}

view Flourish() {
  <svg class="flourish" viewBox="-110 -14 220 28" aria-hidden="true">
    for side in [-1, 1] {
      <path
        transform="scale({side} 1)"
        d="M 0 -8 L 7 0 L 0 8 M 13 0 C 26 -18 46 -10 40 -2 C 36 2 30 -3 35 -6 M 13 0 C 26 18 46 10 40 2 C 36 -2 30 3 35 6 M 47 0 H 108"
      />
    }
  </svg>
}

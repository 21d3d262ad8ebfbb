// The first screen lists the puzzles.
import icons { Icon }
import ../../src/account
import ../../src/practice { Card }
import ./layout { Shell }
import ./mentor_home { MentorHome }
import ./standings { is_solved, StandingBadge }

view HomeScreen() at "/" in Shell {
  live me = await Server.account.me()
  live cards = await Server.practice.list()

  if @me.is_mentor { <MentorHome/> } else { <LearnerHome name={@me.name} cards={@cards}/> }
}

view LearnerHome(name: Str, cards: [Card]) {
  live solved = cards.count(card => is_solved(card.standing))
  live unaided = cards.count(card => card.standing is :unaided)

  // A puzzle that she has begun comes before a new one.
  live next =
    cards.filter(card => not is_solved(card.standing)).min_by(card => card.standing is :untried)

  <header>
    <hgroup>
      <h1>"Hello, {name}"</h1>
      if not cards.is_empty() {
        <p>
          "You've solved {@solved} of {cards.size.with_noun("puzzle", "puzzles")}, {@unaided} of them unaided."
        </p>
      }
    </hgroup>
    if @next is some(card) {
      <a class="button primary" href="/puzzles/{card.id}">
        if card.standing is :trying { "Keep going" } else { "Start the next puzzle" }
        <Icon name={icons.arrow_right}/>
      </a>
    }
  </header>
  if cards.is_empty() {
    <div class="empty">
      <Icon name={icons.puzzle}/>
      <h2>"No puzzles yet"</h2>
      <p>"They'll appear here as soon as a mentor publishes one."</p>
    </div>
  } else {
    <div class="trail" aria-hidden="true">
      for card in cards { <span class="is-{card.standing.name}"></span> }
    </div>
  }
  <ul class="cards">
    for at, card in cards { <PuzzleCard card={card} number={at + 1}/> }
  </ul>
}

view PuzzleCard(card: Card, number: Int) {
  <li>
    <a class="card" href="/puzzles/{card.id}" aria-label={card.title}>
      <h2>
        <span class="ordinal is-{card.standing.name}" aria-hidden="true">"{number}"</span>
        <span>{card.title}</span>
      </h2>
      <p class="muted excerpt">{card.task}</p>
      <p class="row">
        <StandingBadge standing={card.standing}/>
        if card.tries > 0 {
          <small class="muted">{card.tries.with_noun("try", "tries")}</small>
        }
      </p>
    </a>
  </li>
}

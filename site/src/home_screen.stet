// The first screen lists the puzzles.
import ../../src/practice
import ./layout { Shell }

view HomeScreen() at "/" in Shell {
  live cards = await Server.practice.list()

  <h1>"Puzzles"</h1>
  if @cards.is_empty() { <div class="empty"><h2>"No puzzles yet"</h2></div> }
  <ul class="list">
    for card in @cards { <li>{card.title}</li> }
  </ul>
}

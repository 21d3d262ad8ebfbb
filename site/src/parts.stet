// Small pieces that both learners' and mentors' screens use.
import icons { Icon }
import ./indentation

// A program to read. `marked` is the position of a line to point out.
pub view Listing(lines: [Text], marked: Int? = none) {
  live levels = indentation.levels(lines)

  <ol class="listing">
    for at, line in lines key at {
      <li class.marked={marked == at}>
        <span class="line-number" aria-hidden="true">"{at + 1}"</span>
        <span class="line" style.padding-inline-start="{@levels[at] * 2}ch">{line}</span>
      </li>
    }
  </ol>
}

pub view ClueNote(clue: Text) {
  <p id="clue" class="clue" tabindex="-1">
    <Icon name={icons.lightbulb}/>
    <span class="sr-only">"Clue: "</span>
    <span class="clue-text">{clue}</span>
  </p>
}

pub view BackLink(href: Href, children: view()) {
  <a class="back" href={href}><Icon name={icons.arrow_left}/>children()</a>
}

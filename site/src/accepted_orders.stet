// Lets a mentor read each order that a puzzle accepts, which is how to spot a missing constraint.
import extra/data_table/pagination { Pagination }
import ../../share/puzzle_form { ProgramLine, solution_of }
import ../../share/search
import ./parts { Listing }

const most_shown = 50

type Preview = orders(List<List<Text>>) | problem(Text) | unfinished

fn preview_of(lines: List<ProgramLine>?) -> Preview {
  answer = solution_of(lines else return :unfinished, []) catch refusal {
    return :problem(refusal.message)
  }

  :orders(search.accepted_programs(answer, most_shown + 1))
}

// `lines` is none while one of them is blank.
pub view AcceptedOrders(lines: List<ProgramLine>?) {
  var page = 1
  live preview = preview_of(lines)

  <aside class="card stack" aria-label="Accepted orders">
    match @preview {
      :unfinished => {
        <h2>"Accepted orders"</h2>
        <p class="muted">
          "Fill in every line, and each order that's accepted will be shown here."
        </p>
      }
      :problem(message) => {
        <h2>"No order is accepted"</h2>
        <p class="alert danger">{message}</p>
      }
      :orders(orders) => {
        page_count = min(orders.size, most_shown)
        shown = min(@page, page_count)
        <h2>{headline(orders.size)}</h2>
        <Listing lines={orders[shown - 1]}/>
        if page_count > 1 {
          <Pagination
            page={shown}
            page_count={page_count}
            label="Orders"
            on.change={@page = value}
          />
        }
      }
    }
  </aside>
}

fn headline(count: Int) -> Text {
  if count > most_shown { return "Over {most_shown} orders are accepted" }
  "{count.with_noun("order is", "orders are")} accepted"
}

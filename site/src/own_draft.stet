// Keeps each tab's draft of a form apart from the other tabs'.
//
// Stet does that with the browser's locks, which plain http doesn't have. There, a form takes over
// any draft of its name as it opens, even from another tab. So at such an address a form's drafts
// are numbered, and a tab holds a number of its own for as long as it shows the form. At a secure
// address nothing is held, and the number is always 0.
//
// Each number's holder has a key of its own, so that no tab writes over what another holds. That's
// why this uses Storage directly: a `storage.slot` has one key, and these aren't known in advance.
import browser
import drafts
import page
import storage

const nobody = ""

// The first has the form's plain name, which is what earlier releases saved every draft under.
fn name_of(form_name: Str, number: Int) -> Text {
  if number == 0 { form_name } else { "{form_name} {number}" }
}

fn holder_key(form_name: Str, number: Int) -> Text { "holder of {name_of(form_name, number)}" }

// The tab that holds each number that has been used. One that crashes never lets go, and its number
// isn't taken unasked, since it can't be told from a tab that's asleep.
fn read_holders(form_name: Str) -> List<Text> {
  var holders = List<Text>()
  while Storage.get(:local, holder_key(form_name, holders.size)) is some(tab) { holders.push(tab) }
  holders
}

// Returns the first of the wanted numbers that's free, or else any that is.
fn free_number(holders: [Text], wanted: [Int]) -> Int {
  claim every number, tab in holders { tab == nobody or number != result }

  wanted.first_where(it => holders.get(it) == nobody) else holders.find(nobody) else holders.size
}

// Something to know a draft by, which is its title if that was typed.
fn first_entry(all: [drafts.Summary], name: Str) -> Text? {
  all.first_where(it => it.place.ends_with(name))?.unshown.first()?.text
}

pub helper own_draft(form_name: Text) {
  var tab = page.uuid()
  var is_open = true
  var holders = read_holders(form_name)

  // A watch goes by prefix, and every holder's key begins with the first one's.
  live _other_tabs =
    storage.watch(holder_key(form_name, 0), on.outside_change: @holders = read_holders(form_name))

  live with_drafts =
    List.filled_by(@holders.size, it => it).filter(it => drafts.exists(name_of(form_name, it)))

  // A tab goes back to its own draft after a reload, and else takes up one that another has left.
  var number =
    free_number(@holders, @with_drafts.sorted_by(it => Storage.get(:session, form_name) != "{it}"))

  // This is for drafts.Autosave.
  pub live name = name_of(form_name, @number)

  pub live others = @with_drafts
    .filter(it => it != @number)
    .map(it => (it, first_entry(drafts.all, name_of(form_name, it))))

  pub fn hold(wanted: Int) {
    let_go()
    @number = wanted
    _ = Storage.set(:session, form_name, "{wanted}")
    _ = Storage.set(:local, holder_key(form_name, wanted), @tab)
    @holders = read_holders(form_name)
  }

  fn let_go() {
    key = holder_key(form_name, @number)
    if Storage.get(:local, key) == @tab { _ = Storage.set(:local, key, nobody) }
  }

  // This runs again if another tab takes the number.
  task keep_a_number {
    run while @is_open and not @holders.has(@tab)

    if not window.is_secure_context { hold(free_number(read_holders(form_name), [@number])) }
  }

  // A browser may keep a page that has been left, and show it again after Back.
  task let_go_on_leaving {
    on_exit(() => let_go())
    loop {
      await Window.wait_for(["pagehide"])
      @is_open = false
      let_go()
      await Window.wait_for(["pageshow"])
      @holders = read_holders(form_name)
      @is_open = true
    }
  }
}

// Stet lists these drafts too, but only offers to continue one that has the form's present name.
pub view OtherDrafts(own: own_draft) {
  for (number, entry) in own.others key number {
    <div class="alert row">
      <span>
        if entry is some(text) { "“{text}” is" } else { "There's work that's" }
        " unsaved in another tab, or in one that has closed."
      </span>
      <button type="button" class="small end" on.click={own.hold(number)}>"Continue here"</button>
    </div>
  }
}
